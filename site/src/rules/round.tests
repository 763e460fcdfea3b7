import ./menu

fn played(shots: [Shot]) -> Round {
  var round = Round(menu.dishes[0])
  for shot in shots {
    expect round.flick(shot)
    while round.griddle.is_busy() { _ = round.tick() }
  }

  round
}

test "each flick is recorded with how it ended" {
  round = played([
    Shot { size: 10, angle: -90, power: 60 },
    Shot { size: 30, angle: 0, power: 10 },
    Shot { size: 40, angle: -16, power: 100 },
  ])
  expect round.attempts.map(attempt => attempt.ending)
    == [Ending.boiled_away, :at_rest(29), :in_cup(63)]
}

test "a flick that's refused isn't recorded, and an idle tick changes no record" {
  var round = played(menu.dishes[0].recipe)
  expect not round.flick(Shot { size: 10, angle: 0, power: 50 })
  _ = round.tick()
  expect round.attempts.map(attempt => attempt.ending) == [Ending.in_cup(14)]
}
