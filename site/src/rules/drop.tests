import ./vector { point }

fn drop_of(volume: Volume, velocity: Vector = Vector {}) -> Drop {
  Drop { id: 0, position: point(100, 100), velocity, volume }
}

fn seconds_to_boil_away(volume: Volume, temperature: Celsius) -> F64 {
  var drop = drop_of(volume), ticks = 0
  while drop.volume > 0 {
    drop.boil(temperature)
    ticks += 1
  }

  F64(ticks) / 120.0
}

// Ten units need 12,000 doses, at 6 a tick when gliding and 250 a tick at 150 degrees.
expect seconds_to_boil_away(10, 200) == 2000.0 / 120.0
expect seconds_to_boil_away(10, 150) == 0.4

fn distance_slid(volume: Volume, contact: Contact) -> F64 {
  var drop = drop_of(volume, velocity: point(400, 0))
  while drop.speed() > 0.0 { drop.slide(contact, Vector {}) }
  drop.position.x - 100.0
}

test "a drop glides much further than it sizzles, and only sizzling holds a small one back more" {
  expect distance_slid(20, :gliding) > 3.0 * distance_slid(20, :sizzling)
  expect distance_slid(10, :gliding) == distance_slid(40, :gliding)
  expect distance_slid(10, :sizzling) < distance_slid(40, :sizzling)
}

test "ridges push a gliding drop, and not a sizzling one" {
  var gliding = drop_of(20), sizzling = drop_of(20)
  gliding.slide(:gliding, point(0, 600))
  sizzling.slide(:sizzling, point(0, 600))
  expect gliding.velocity.y > 0.0 and gliding.velocity.x == 0.0
  expect sizzling == drop_of(20)
}

test "a bounce turns back the speed toward a rim, and keeps the speed along it" {
  var drop = drop_of(25, velocity: point(200, 50))
  expect drop.bounce_off(point(121, 100), 5.0) == 0.0
  expect drop.bounce_off(point(116, 100), 5.0) == 200.0
  expect drop.velocity == point(-170, 50) and drop.position == point(95, 100)
}

test "a drop that grazes a rim runs along it" {
  var drop = drop_of(25, velocity: point(50, 200))
  expect drop.bounce_off(point(116, 100), 5.0) == 50.0
  expect drop.velocity == point(0, 200)
}

test "drops touch once their edges overlap, whichever is asked" {
  // Their radiuses are 16 and 10.8, and they're 26.5 and then 27 apart.
  large = drop_of(25)
  near = Drop { id: 1, position: point(115.9, 121.2), volume: 9 }
  far = Drop { ..near, position: point(116.2, 121.6) }
  expect large.touches(near) and near.touches(large)
  expect not large.touches(far) and not far.touches(large)
}

test "merged drops share their water and their momentum" {
  resting = Drop { id: 1, position: point(120, 100), volume: 10 }
  expect drop_of(30, velocity: point(200, 0)).merged_with(resting)
    == Drop { id: 1, position: point(105, 100), velocity: point(150, 0), volume: 40 }
}
