// One go at a dish, from a fresh griddle until there's dough, with a record of its flicks.
import ./dish { Dish }
import ./drop { Drop, Volume }
import ./griddle { Griddle }
import ./news { News }
import ./shot { Shot }
import ./track { Track }

pub type Ending = under_way | in_cup(volume: Volume) | at_rest(volume: Volume) | boiled_away

pub data Attempt { shot: Shot, ending: Ending = :under_way }

pub type Round {
  pub readonly dish: Dish,
  pub readonly griddle: Griddle,
  pub readonly attempts: List<Attempt> = [],
  // Where the latest flick has gone.
  pub readonly track: Track = Track {},
  // A drop that merges keeps the newer id, so this follows the flicked drop to its end.
  flicked_id: Int? = none,
}

pub fn Round.new(dish: Dish) -> Round { Round { dish, griddle: Griddle(dish.pan) } }

// A fresh griddle for the same dish. The last track stays, so that a near miss is easy to mend.
pub fn Round.reheated(self) -> Round { Round { ..Round(@dish), track: @track } }

// The drop that was flicked last, while it's still on the griddle.
pub fn Round.flicked_drop(self) -> Drop? {
  @griddle.drops.first_where(drop => drop.id == @flicked_id)
}

// Returns false, and does nothing, if a drop is under way or the dough is made.
pub fn Round.flick(edit self, shot: Shot) -> Bool {
  if not @griddle.can_flick() { return false }
  @griddle.flick(shot)
  @flicked_id = @griddle.drops.last()?.id
  @attempts.push(Attempt { shot })
  @track = Track {}
  true
}

pub fn Round.tick(edit self) -> News {
  @track.follow(@griddle, @flicked_id)
  news = @griddle.tick()
  if news.served is some(drop) and drop.id == @flicked_id {
    @end_attempt(:in_cup(drop.volume))
  } else if not @griddle.is_busy() {
    @end_attempt(if @flicked_drop() is some(drop) { :at_rest(drop.volume) } else { :boiled_away })
  }

  news
}

fn Round.end_attempt(edit self, ending: Ending) {
  if edit @attempts.last() is some(attempt) and attempt.ending == :under_way {
    attempt.ending = ending
  }
}
