// The shots, rounds and saved texts that the tests share. Those of the page also use
// ../helpers.tests.
import ./dish { Dish }
import ./round { Round }
import ./shot { Shot }

// This gives First Flick its ideal amount.
pub const perfect_shot = Shot { size: 20, angle: -16, power: 70 }

// This boils away on First Flick, Cold Snap and Bank Shot.
pub const miss = Shot { size: 10, angle: 90, power: 60 }

// Table for Two's recipe.
pub const fill_a = Shot { size: 17, angle: -23, power: 70 }
pub const fill_b = Shot { size: 37, angle: -25, power: 70 }

// No dish opens with these, and no recipe has them.
pub const odd_dials = Shot { size: 30, angle: 45, power: 20 }

// The saved stars of a player who has made only `perfect_shot`.
pub const first_flick_won = `{"best":{"First Flick":3}}`

pub fn let_rest(edit round: Round) {
  while round.griddle.is_busy() { _ = round.tick() }
}

pub fn flick_to_rest(edit round: Round, shot: Shot) {
  expect round.flick(shot)
  let_rest(edit round)
}

pub fn played(dish: Dish, shots: [Shot]) -> Round {
  var round = Round(dish)
  for shot in shots { flick_to_rest(edit round, shot) }
  round
}

// A kept round's text. It's written out here apart from `kept.write`, so that a change to the
// format fails the tests.
pub fn kept_text(
  dish: Str,
  flicks: [Shot] = [],
  fillers: [Shot?] = [none],
  dials: Shot = odd_dials,
) -> Text {
  "\{\"dish\":\"{dish}\",\"flicks\":[{flicks.map(shot => shot_text(shot)).join(",")}],"
    + "\"fillers\":[{fillers.map(shot_text).join(",")}],\"dials\":{shot_text(dials)}}"
}

fn shot_text(kept: Shot?) -> Text {
  shot = kept else return "null"
  "\{\"size\":{shot.size},\"angle\":{shot.angle},\"power\":{shot.power}}"
}
