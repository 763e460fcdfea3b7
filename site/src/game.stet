// What the player can do in a round, and the clock that drives it.
import ./aim
import ./chef
import ./current
import ./effects
import ./probe
import ./progress
import ./rules/dish { Dish }
import ./rules/drop { tick_seconds }
import ./rules/score
import ./rules/special
import ./rules/track
import ./saves

// The guide shows this much of a shot, and leaves the rest to the player's eye.
const guide_ticks = 60

// How many times faster a shot plays when the player hurries it.
const hurry_factor = 6.0

var is_hurried = false

pub live is_busy = current.round.griddle.is_busy()
pub live can_flick = current.round.griddle.can_flick()
pub live review = score.review(current.round)
pub live guide = track.foresee(current.round.griddle, aim.shot, guide_ticks)

pub fn start(dish: Dish) {
  clear_away()
  current.start(dish)
  aim.reset()
  note_move()
}

// Leaves nothing of the last round on show.
pub fn clear_away() {
  chef.drop_advice()
  probe.put_away()
  effects.clear()
}

// Starts a dish that's made up on the spot. A rare number gives none, so then it draws another.
pub fn start_special() {
  loop {
    start(special.invent(1 + Random.below(special.count)) else continue)
    return
  }
}

pub fn flick() {
  if not current.flick(aim.let_go()) { return }
  note_move()
  @is_hurried = false
  effects.show_flick()
}

pub fn hurry() {
  @is_hurried = true
  if @is_busy { note_move() }
}

pub fn reheat() {
  current.reheat()
  note_move()
  effects.clear()
}

// Each of the player's moves makes this tab's round the one that's kept.
fn note_move() { saves.keep_round(current.round, aim.chosen) }

task play {
  run while @is_busy

  var last_frame = await Window.next_frame()
  var seconds_owed = 0.0
  loop {
    now = await Window.next_frame()

    // A hidden tab gets no frames, so a long gap counts as a short one.
    seconds_owed += min(now - last_frame, 100.0) / 1000.0
      * if @is_hurried { hurry_factor } else { 1.0 }
    last_frame = now
    while seconds_owed >= tick_seconds {
      seconds_owed -= tick_seconds
      tick()
    }
  }
}

fn tick() {
  claim never uses saves.keep_round

  news = current.tick()
  effects.show(news, current.round.griddle)
  if not news.served.is_empty() { progress.record(current.round) }
}
