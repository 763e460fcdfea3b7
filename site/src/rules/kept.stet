// A round as the browser keeps it. A shot always plays out the same way, so its flicks are enough
// to make the griddle again, and no griddle can come back that play couldn't have led to.
import json { Json }
import ./dish { Dish }
import ./menu
import ./round { Round }
import ./shot { Shot }
import ./special

// The dish is kept by its name, as its stars are.
pub data Kept { dish: Text, flicks: List<Shot>, fillers: List<Shot?>, dials: Shot }
pub Kept is Json { is_saved = true }

pub data Resumed { round: Round, dials: Shot }

pub fn write(round: Round, dials: Shot) -> Text {
  flicks = round.attempts.map(attempt => attempt.shot)
  json.encode(Kept { dish: round.dish.name, flicks, fillers: round.fillers, dials })
}

// Returns none if the text makes no sense.
pub fn read(text: Str) -> Resumed? {
  kept = try json.try_decode<Kept>(text)
  round = try replay(try dish_named(kept.dish), kept.fillers, kept.flicks)
  Resumed { round, dials: kept.dials }
}

fn dish_named(name: Str) -> Dish? {
  menu.dishes.first_where(dish => dish.name == name) else special.named(name)
}

// Every flick is played to its end, even one that was still under way when it was kept.
fn replay(dish: Dish, fillers: [Shot?], flicks: [Shot]) -> Round? {
  var round = try Round.with_fillers(dish, fillers)
  for shot in flicks {
    if not round.flick(shot) { return none }
    while round.griddle.is_busy() { _ = round.tick() }
  }

  round
}
