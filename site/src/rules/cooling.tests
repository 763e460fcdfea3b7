import ./vector { point }

test "a step to the right cools the five cells that are left behind, and no others" {
  var heat = Heat(_ => 250), owed = Cooling()
  owed.add_behind(Cell { column: 10, row: 10 }, Cell { column: 11, row: 10 }, 7)
  owed.land(edit heat, [])
  for row in 8..=12 { expect heat.of(Cell { column: 8, row }) == 243 }
  expect heat.cells.count(temperature => temperature != 250) == 5
}

test "a drop that vanishes in a corner cools what it covered, but not below the boil" {
  var heat = Heat(_ => 110), owed = Cooling()
  owed.add_behind(Cell { column: 0, row: 0 }, none, 30)
  owed.land(edit heat, [])
  expect heat.cells.count(temperature => temperature == 100) == 9
}

test "a cell that's passed twice cools twice, as soon as no drop covers it, and never again" {
  var heat = Heat(_ => 250), owed = Cooling()
  for chill in [7, 9] { owed.add_behind(Cell { column: 10, row: 10 }, none, chill) }

  // This covers the columns from 11 to 15.
  resting = Drop { id: 0, position: point(67, 52), volume: 20 }
  for _ in 0..2 { owed.land(edit heat, [resting]) }
  expect heat.cells[10 * columns..][7..14] == [250, 234, 234, 234, 250, 250, 250]
  for _ in 0..2 { owed.land(edit heat, []) }
  expect heat.cells[10 * columns..][7..14] == [250, 234, 234, 234, 234, 234, 250]
}
