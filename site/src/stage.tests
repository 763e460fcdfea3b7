import test_tabs { css, wait }
import ./helpers {
  attempts, color_on_griddle, looks_like, open_game, play, point_on_griddle, reading, wait_for_rest,
}
import ./paint/heat_map { Color, color_of }
import ./rules/shot { Shot }
import ./rules/starters { first_flick }
import ./rules/track { foresee }
import ./rules/vector { point }

with test_tabs

test "the heat map shows the griddle's temperatures, each in its own place" {
  tab = open_game()
  heat = first_flick.after([]).heat
  for at in [point(252.5, 447.5), point(472.5, 302.5), point(102.5, 102.5), point(602.5, 477.5)] {
    expect looks_like(color_on_griddle(tab, at.x, at.y), color_of(heat.under(at)))
  }
}

test "the heat map shows a trail's cooling until the griddle is reheated" {
  tab = open_game()
  shot = Shot { size: 40, angle: 0, power: 60 }
  at = point(342.5, 402.5)
  (fresh, used) = (first_flick.after([]).heat.under(at), first_flick.after([shot]).heat.under(at))
  expect fresh - used == 13
  play(tab, shot)
  wait(1500ms)  // The steam clears.
  expect looks_like(color_on_griddle(tab, at.x, at.y), color_of(used))
  wait(3s)
  expect looks_like(color_on_griddle(tab, at.x, at.y), color_of(used))
  tab.click("Reheat")
  wait(200ms)
  expect looks_like(color_on_griddle(tab, at.x, at.y), color_of(fresh))
}

test "a running shot's path is wet but keeps its heat, and then it cools as the mark goes" {
  tab = open_game()
  tab.set_reduced_motion(true)
  shot = Shot { size: 20, angle: 0, power: 70 }
  (fresh, used) = (first_flick.after([]).heat, first_flick.after([shot]).heat)
  expect (fresh.under(point(150, 400)), used.under(point(150, 400))) == (311, 301)

  // The path is read midway between two of the track's dots, and the trail just beside it.
  dots = foresee(first_flick.after([]), shot, 60).footprints
  on_path = (dots[7].position + dots[8].position) / 2.0
  beside = point(252.5, 407.5)
  expect fresh.under(beside) - used.under(beside) == 9

  tab.press("space")
  wait(500ms)
  wet = color_on_griddle(tab, on_path.x, on_path.y)
  expect wet.blue > 200 and every temperature in 100..=350 { color_of(temperature).blue < 140 }
  expect looks_like(color_on_griddle(tab, beside.x, beside.y), color_of(fresh.under(beside)))

  ending = each("boils away", "Reheat")
  if ending == "Reheat" { tab.click("Reheat") } else { wait_for_rest(tab) }
  tab.type("Aim", "180")
  wait(200ms)
  heat = if ending == "Reheat" { fresh } else { used }
  expect color_on_griddle(tab, on_path.x, on_path.y).blue < 60
  expect looks_like(color_on_griddle(tab, beside.x, beside.y), color_of(heat.under(beside)))
  expect reading(tab) == "{heat.under(point(150, 400))}°C under the dropper: water glides"
}

test "the thermometer reads the metal under the pointer, or under a drop that's moving" {
  tab = open_game()
  heat = first_flick.after([]).heat
  expect reading(tab) == "{heat.under(point(150, 400))}°C under the dropper: water glides"

  (scale, needle) = (tab.bounding_box(css(".scale")), tab.bounding_box(css(".needle")))
  pointed_at = 100.0 + 250.0 * (needle.x + needle.width / 2.0 - scale.x) / scale.width
  expect pointed_at.is_near(F64(heat.under(point(150, 400))), 1.0)

  point_on_griddle(tab, 102.5, 82.5)
  expect reading(tab) == "{heat.under(point(102.5, 82.5))}°C under the pointer: water sizzles"
  tab.type("Aim", "-90")
  tab.press("space")
  wait(700ms)
  expect tab.has_text(css(".reading"), "under the drop: water sizzles")
}

test "on a phone the griddle stands on end, and a pull downward sends the drop up it" {
  tab = open_game()
  tab.resize(360, 780)
  wait(200ms)
  expect not tab.overflows_horizontally(css("html"))
  box = tab.bounding_box(css("canvas"))
  scale = box.height / 1000.0

  // The griddle's point (252.5, 447.5) is 467.5 units from the left, and 272.5 from the bottom.
  seen = tab.color_at(css("canvas"), 467.5 * scale, 727.5 * scale)
  wanted = color_of(first_flick.after([]).heat.under(point(252.5, 447.5)))
  expect looks_like(Color { red: u8(seen.r), green: u8(seen.g), blue: u8(seen.b) }, wanted)

  tab.point_at(css("canvas"), 300.0 * scale, 300.0 * scale)
  tab.pointer_down()
  tab.point_at(css("canvas"), 333.0 * scale, 414.0 * scale)
  tab.pointer_up()
  wait_for_rest(tab)
  expect attempts(tab) == ["1. Size 20 arrived as 14. Dough!"]
}
