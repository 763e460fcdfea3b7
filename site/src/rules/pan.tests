import ./vector { point }

const order = Order { ideal: 12, leeway: 2 }

expect [9, 10, 14, 15].map(volume => order.judge(volume))
  == [Verdict.too_dry, :dough, :dough, :too_wet]

expect order.label() == "10–14"

const pan = Pan {
  dropper: point(100, 300),
  cups: [Cup { position: point(800, 300), order }],
  burners: [],
  ridges: [Ridges { left: 200, top: 100, right: 300, bottom: 150, heading: 90 }],
  rims: [line(500, 0, 500, 200)],
}

test "ridges push the way they point, and only on their own patch" {
  expect pan.push_at(point(250, 120)).distance_to(point(0, 700)) < 0.001
  expect pan.push_at(point(250, 151)) == Vector {}
  expect pan.push_at(point(199, 120)) == Vector {}
}

test "a pan's own rims turn a drop, and so does its edge" {
  for x in [480.0, 940.0] {
    var drop = Drop { id: 0, position: point(x, 100), velocity: point(100, 0), volume: 25 }
    expect pan.turn_at_rims(edit drop) == 100.0
    expect drop.velocity == point(-85, 0)
  }
}

expect pan.cups[0].holds(point(767, 300)) and not pan.cups[0].holds(point(766, 300))

// The cup is round: these are 33.5 and 34.5 from its middle, on a slant.
expect pan.cups[0].holds(point(820.1, 326.8)) and not pan.cups[0].holds(point(820.7, 327.6))
