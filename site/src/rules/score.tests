import ./menu
import ./shot { Shot }

fn review_of(shots: [Shot]) -> Review? {
  var round = Round(menu.dishes[0])
  for shot in shots {
    _ = round.flick(shot)
    while round.griddle.is_busy() { _ = round.tick() }
  }

  review(round)
}

const miss = Shot { size: 10, angle: 90, power: 60 }
const exact = Shot { size: 20, angle: -16, power: 70 }
const near = Shot { ..exact, size: 21 }

expect review_of([miss]) is none
expect review_of([exact])?.stars() == 3
expect review_of([near]) == Review { is_on_par: true, is_exact: false }
expect review_of([miss, exact]) == Review { is_on_par: false, is_exact: true }
expect review_of([miss, near])?.stars() == 1
