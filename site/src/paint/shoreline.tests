import ../rules/vector { point }

expect shoreline(Heat(_ => 200)).is_empty()

test "the line runs between the cells that glide and those that sizzle" {
  stretches = shoreline(Heat(at => if at.x < 100.0 { 200 } else { 199 }))
  expect stretches.size == rows - 1
  expect stretches[0] == Stretch { from: point(100, 2.5), to: point(100, 7.5) }
  expect stretches.all(stretch => stretch.from.x == 100.0 and stretch.to.x == 100.0)
}
