import test_tabs { BrowserTab, css, wait }
import ./helpers {
  attempts, choose_dish, color_on_griddle, looks_like, open_game, play, point_on_griddle,
  wait_for_rest,
}
import ./paint/heat_map { Color, color_of }
import ./rules/menu
import ./rules/shot { Shot }
import ./rules/vector { point }

with test_tabs

test "the heat map shows the griddle's temperatures, each in its own place" {
  tab = open_game()
  heat = menu.dishes[0].after([]).heat
  for at in [point(252.5, 447.5), point(472.5, 302.5), point(102.5, 102.5), point(602.5, 477.5)] {
    expect looks_like(color_on_griddle(tab, at.x, at.y), color_of(heat.under(at)))
  }
}

test "the heat map shows a trail's cooling until the griddle is reheated" {
  tab = open_game()
  shot = Shot { size: 40, angle: 0, power: 60 }
  at = point(342.5, 402.5)
  (fresh, used) =
    (menu.dishes[0].after([]).heat.under(at), menu.dishes[0].after([shot]).heat.under(at))
  expect fresh - used == 13
  play(tab, shot)
  wait(1500ms)  // The steam clears.
  expect looks_like(color_on_griddle(tab, at.x, at.y), color_of(used))
  wait(3s)
  expect looks_like(color_on_griddle(tab, at.x, at.y), color_of(used))
  tab.click("Reheat")
  wait(200ms)
  expect looks_like(color_on_griddle(tab, at.x, at.y), color_of(fresh))
}

test "the thermometer reads the metal under the pointer, or under a drop that's moving" {
  tab = open_game()
  heat = menu.dishes[0].after([]).heat
  expect tab.texts(css(".reading"))
    == ["{heat.under(point(150, 400))}°C under the dropper: water glides"]
  point_on_griddle(tab, 102.5, 82.5)
  expect tab.texts(css(".reading"))
    == ["{heat.under(point(102.5, 82.5))}°C under the pointer: water sizzles"]
  tab.type("Aim", "-90")
  tab.press("space")
  wait(700ms)
  expect tab.has_text(css(".reading"), "under the drop: water sizzles")
}

test "on a phone the griddle stands on end, and a pull downward sends the drop up it" {
  tab = open_game()
  tab.resize(360, 780)
  wait(200ms)
  expect not tab.overflows_horizontally(css("html"))
  box = tab.bounding_box(css("canvas"))
  scale = box.height / 1000.0

  // The griddle's point (252.5, 447.5) is 467.5 units from the left, and 272.5 from the bottom.
  seen = tab.color_at(css("canvas"), 467.5 * scale, 727.5 * scale)
  wanted = color_of(menu.dishes[0].after([]).heat.under(point(252.5, 447.5)))
  expect looks_like(Color { red: u8(seen.r), green: u8(seen.g), blue: u8(seen.b) }, wanted)

  tab.point_at(css("canvas"), 300.0 * scale, 300.0 * scale)
  tab.pointer_down()
  tab.point_at(css("canvas"), 333.0 * scale, 414.0 * scale)
  tab.pointer_up()
  wait_for_rest(tab)
  expect attempts(tab) == ["1. Size 20 arrived as 14. Dough!"]
}

fn is_water(tab: BrowserTab, x: F64, y: F64) -> Bool {
  color = color_on_griddle(tab, x, y)
  color.blue > 200 and color.red < 180
}

test "a drop is drawn where it rests, at the size of its water" {
  tab = open_game()

  // Drops of 8 and 40 have radiuses of 10.4 and 19.4.
  tab.type("Size", "8")
  wait(200ms)
  expect not is_water(tab, 150, 415)
  tab.type("Size", "40")
  wait(200ms)
  expect is_water(tab, 150, 415)

  // At 140 units a second, less 45 and a quarter of its speed each second, a drop goes 145 units.
  expect not is_water(tab, 295, 414)
  play(tab, Shot { size: 40, angle: 0, power: 20 })
  wait(1500ms)
  expect is_water(tab, 295, 414)
}

test "rims, beads and the cup are drawn where they are, and the flour turns to dough" {
  tab = open_game()
  choose_dish(tab, 12)
  expect looks_like(color_on_griddle(tab, 300, 300), Color { red: 230, green: 225, blue: 216 })
  expect is_water(tab, 660, 520) and not is_water(tab, 660, 540)
  expect color_on_griddle(tab, 190, 490).blue > 220
  play(tab, menu.dishes[11].recipe[0])
  wait(2s)
  expect color_on_griddle(tab, 190, 490).blue < 200 and not is_water(tab, 660, 520)
}
