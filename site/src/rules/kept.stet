// A round as the browser keeps it. A shot always plays out the same way, so its flicks are enough
// to make the griddle again, and no griddle can come back that play couldn't have led to.
import json { Json }
import ./dish { Dish }
import ./griddle { life_of }
import ./menu
import ./round { Round, is_fresh }
import ./shot { Shot }
import ./special

// The dish is kept by its name, as its stars are.
pub data Kept { dish: Text, flicks: List<Shot>, fillers: List<Shot?>, dials: Shot }
pub Kept is Json { is_saved = true }

pub fn write(round: Round, dials: Shot) -> Text {
  claim json.try_decode<Kept>(result) is some(kept)
    and kept.dish == round.dish.name
    and kept.flicks == round.attempts.map(attempt => attempt.shot)
    and kept.fillers == round.fillers
    and kept.dials == dials

  flicks = round.attempts.map(attempt => attempt.shot)
  json.encode(Kept { dish: round.dish.name, flicks, fillers: round.fillers, dials })
}

// A kept round that's being played again, a flick at a time.
pub type Replay { pub readonly round: Round, flicks: List<Shot>, pub readonly dials: Shot }
  // Its flicks are the kept ones, in their order, and none is left out or taken twice.
  claim @round.attempts.size <= @flicks.size
  claim every index, attempt in @round.attempts { attempt.shot == @flicks[index] }
  claim every method {
    identical(@round.dish, old @round.dish) and @flicks == old @flicks and @dials == old @dials
  }

// Returns none if the text makes no sense.
pub fn read(text: Str) -> Replay? {
  claim if result is some(replay) {
    json.try_decode<Kept>(text) is some(kept)
      and replay.round.dish.name == kept.dish
      and is_fresh(replay.round, replay.round.dish)
      and replay.round.fillers == kept.fillers
      and replay.flicks == kept.flicks
      and replay.dials == kept.dials
  }

  kept = try json.try_decode<Kept>(text)
  round = try Round.with_fillers(try dish_named(kept.dish), kept.fillers)
  Replay { round, flicks: kept.flicks, dials: kept.dials }
}

fn dish_named(name: Str) -> Dish? {
  menu.dishes.first_where(dish => dish.name == name) else special.named(name)
}

pub fn Replay.is_over(self) -> Bool { @round.attempts.size == @flicks.size }

// Plays the next flick to its end, even if it was still under way when it was kept. Returns false
// if it couldn't have been taken, as when the round is already won.
pub fn Replay.play_next(edit self) -> Bool {
  require not @is_over()
  claim result == old @round.griddle.can_flick()
  claim if result {
    @round.attempts.size == old @round.attempts.size + 1 and not @round.griddle.is_busy()
  }

  // A cup that's still open has the shot that was kept for it.
  claim every cup, filler in @round.fillers {
    if @round.griddle.is_open(cup) { filler == old @round.fillers[cup] }
  }

  if not @round.flick(@flicks[@round.attempts.size]) { return false }
  play_out(edit @round)
  true
}

fn play_out(edit round: Round) {
  claim terminates

  while round.griddle.is_busy() {
    decreases round.griddle.drops.sum(life_of)

    _ = round.tick()
  }
}
