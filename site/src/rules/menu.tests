import ./drop { ticks_per_second }
import ./heat { height, width }
import ./shot { Shot }

test "each dish's recipe makes dough with the ideal amount of water" {
  dish = dishes[each(0..dishes.size)]
  griddle = dish.after(dish.recipe)
  for index, cup in dish.pan.cups {
    expect (dish.name, griddle.doughs[index]) == (dish.name, some(cup.order.ideal))
  }

  expect griddle.flicks == dish.par()
}

test "each dish begins at rest, with its dropper on metal that a drop can glide on" {
  dish = dishes[each(0..dishes.size)]
  griddle = dish.after([])
  expect griddle.can_flick() and griddle.heat.under(dish.pan.dropper) >= 230
}

test "each dish forgives a hand that's a degree out" {
  dish = dishes[each(0..dishes.size)]
  var shots = copy dish.recipe
  shots[shots.size - 1].angle += each(-1, 1)
  expect (dish.name, dish.after(shots).is_won()) == (dish.name, true)
}

// Stars are saved under the names.
expect Set.of(dishes.map(dish => dish.name)).size == dishes.size

test "on every dish, drops stay on the griddle and the second shot of a round takes under 20 seconds" (
  first: Shot,
  second: Shot,
) {
  set_time_limit(120s)
  for dish in dishes {
    var griddle = dish.after([first]), ticks = 0
    griddle.flick(second)
    while griddle.is_busy() {
      _ = griddle.tick()
      ticks += 1
      expect ticks < 20 * ticks_per_second
      expect griddle.drops.all(
        drop => 0.0 < drop.position.x < width and 0.0 < drop.position.y < height
      )
    }
  }
}

test "a shot takes longer once there's a very large drop to boil away" {
  shot = Shot { size: 40, angle: 170, power: 30 }
  var griddle = mains.second_helping.after(List.filled(13, shot)), ticks = 0
  griddle.flick(shot)
  while griddle.is_busy() {
    _ = griddle.tick()
    ticks += 1
  }

  expect (F64(ticks) / F64(ticks_per_second)).round() == 27.0
}

test "Back Burner's ridges push back a drop that they've brought to a standstill" {
  dish = mains.back_burner
  griddle = dish.after([Shot { size: 36, angle: -14, power: 86 }])
  expect griddle.drops.filter(drop => drop.position.x >= dish.pan.ridges[0].left) == []
}
