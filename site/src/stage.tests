import test_tabs { css, wait }
import ./helpers { color_on_griddle, looks_like, open_game, play, point_on_griddle }
import ./paint/heat_map { color_of }
import ./rules/menu
import ./rules/shot { Shot }
import ./rules/vector { point }

with test_tabs

test "the heat map shows the griddle's temperatures, each in its own place" {
  tab = open_game()
  heat = menu.dishes[0].after([]).heat
  for at in [point(252.5, 447.5), point(472.5, 302.5), point(102.5, 102.5), point(602.5, 477.5)] {
    expect looks_like(color_on_griddle(tab, at.x, at.y), color_of(heat.under(at)))
  }
}

test "the heat map shows a trail's cooling until the griddle is reheated" {
  tab = open_game()
  shot = Shot { size: 40, angle: 0, power: 60 }
  at = point(342.5, 402.5)
  (fresh, used) =
    (menu.dishes[0].after([]).heat.under(at), menu.dishes[0].after([shot]).heat.under(at))
  expect fresh - used == 13
  play(tab, shot)
  wait(1500ms)  // The steam clears.
  expect looks_like(color_on_griddle(tab, at.x, at.y), color_of(used))
  wait(3s)
  expect looks_like(color_on_griddle(tab, at.x, at.y), color_of(used))
  tab.click("Reheat")
  wait(200ms)
  expect looks_like(color_on_griddle(tab, at.x, at.y), color_of(fresh))
}

test "the thermometer reads the metal under the pointer, or under a drop that's moving" {
  tab = open_game()
  heat = menu.dishes[0].after([]).heat
  expect tab.texts(css(".reading"))
    == ["{heat.under(point(150, 400))}°C under the dropper: water glides"]
  point_on_griddle(tab, 102.5, 82.5)
  expect tab.texts(css(".reading"))
    == ["{heat.under(point(102.5, 82.5))}°C under the pointer: water sizzles"]
  tab.type("Aim", "-90")
  tab.press("space")
  wait(700ms)
  expect tab.has_text(css(".reading"), "under the drop: water sizzles")
}
