expect contact_at(199) == :sizzling
expect contact_at(200) == :gliding

expect cell_under(point(14.9, 15.0)) == Cell { column: 2, row: 3 }
expect cell_under(point(-3.0, 9000.0)) == Cell { column: 0, row: 119 }

test "the temperature under a point is that of its own cell" {
  heat = Heat(at => if at.x < 100.0 and at.y > 50.0 { 300 } else { 150 })
  expect heat.under(point(99.9, 50.0)) == 300
  expect heat.under(point(100.0, 50.0)) == 150
  expect heat.under(point(99.9, 49.9)) == 150
}
