test "a number gives a dish that its recipe solves, with a dropper on hot metal" {
  set_time_limit(120s)
  for number in 1..=40 {
    dish = invent(number) else panic("there's no special for {number}")
    expect dish.after(dish.recipe).doughs[0] == dish.pan.cups[0].order.ideal
    expect dish.after([]).heat.under(dish.pan.dropper) >= 230
  }
}

test "the same number gives the same dish" {
  expect invent(7) == invent(7) and invent(7)?.pan != invent(8)?.pan
}
