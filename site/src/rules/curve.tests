fn is_near(a: Vector, b: Vector) -> Bool { a.distance_to(b) < 0.001 }

test "the nearest point of a line is beside you, or at an end" {
  expect is_near(line(0, 0, 100, 0).nearest(point(30, 40)), point(30, 0))
  expect is_near(line(0, 0, 100, 0).nearest(point(130, 40)), point(100, 0))
  expect line(0, 0, 100, 0).distance_to(point(-30, 40)) == 50.0
}

test "the nearest point of an arc is along its radius, or at the nearer end" {
  right_half = arc(0, 0, 10, start: 270, sweep: 180)
  expect is_near(right_half.nearest(point(30, 40)), point(6, 8))
  expect is_near(right_half.nearest(point(3, -4)), point(6, -8))
  expect is_near(right_half.nearest(point(-30, 1)), point(0, 10))
  expect is_near(right_half.nearest(point(-30, -1)), point(0, -10))
}
