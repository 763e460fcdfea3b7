expect contact_at(199) == :sizzling
expect contact_at(200) == :gliding

expect cell_under(point(14.9, 15.0)) == Cell { column: 2, row: 3 }
expect cell_under(point(-3.0, 9000.0)) == Cell { column: 0, row: 119 }

test "the temperature under a point is that of its own cell" {
  heat = Heat(at => if at.x < 100.0 and at.y > 50.0 { 300 } else { 150 })
  expect heat.under(point(99.9, 50.0)) == 300
  expect heat.under(point(100.0, 50.0)) == 150
  expect heat.under(point(99.9, 49.9)) == 150
}

test "a step to the right cools the five cells that are left behind, and no others" {
  var heat = Heat(_ => 250)
  heat.cool_behind(Cell { column: 10, row: 10 }, Cell { column: 11, row: 10 }, 7)
  for row in 8..=12 { expect heat.of(Cell { column: 8, row }) == 243 }
  expect heat.cells.count(temperature => temperature != 250) == 5
}

test "a drop that vanishes in a corner cools what it covered, but not below the boil" {
  var heat = Heat(_ => 110)
  heat.cool_behind(Cell { column: 0, row: 0 }, none, 30)
  expect heat.cells.count(temperature => temperature == 100) == 9
}
