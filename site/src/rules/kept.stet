// A round as the browser keeps it. A shot always plays out the same way, so its flicks are enough
// to make the griddle again, and no griddle can come back that play couldn't have led to.
import json { Json }
import ./dish { Dish }
import ./menu
import ./round { Round }
import ./shot { Shot }
import ./special

// The dish is kept by its name, as its stars are.
pub data Kept { dish: Text, flicks: List<Shot>, fillers: List<Shot?>, dials: Shot }
pub Kept is Json { is_saved = true }

pub fn write(round: Round, dials: Shot) -> Text {
  flicks = round.attempts.map(attempt => attempt.shot)
  json.encode(Kept { dish: round.dish.name, flicks, fillers: round.fillers, dials })
}

// A kept round that's being played again, a flick at a time.
pub type Replay { pub readonly round: Round, flicks: List<Shot>, pub readonly dials: Shot }

// Returns none if the text makes no sense.
pub fn read(text: Str) -> Replay? {
  kept = try json.try_decode<Kept>(text)
  round = try Round.with_fillers(try dish_named(kept.dish), kept.fillers)
  Replay { round, flicks: kept.flicks, dials: kept.dials }
}

fn dish_named(name: Str) -> Dish? {
  menu.dishes.first_where(dish => dish.name == name) else special.named(name)
}

pub fn Replay.is_over(self) -> Bool { @round.attempts.size == @flicks.size }

// Plays the next flick to its end, even if it was still under way when it was kept. Returns false
// if it couldn't have been taken, as when the round is already won.
pub fn Replay.play_next(edit self) -> Bool {
  require not @is_over()

  if not @round.flick(@flicks[@round.attempts.size]) { return false }
  while @round.griddle.is_busy() { _ = @round.tick() }
  true
}
