import random
import test_tabs { wait }
import ./helpers {
  choose_dish, color_on_griddle, desktop, open_game, point_on_griddle, reading, upright,
}
import ./rules/mains { cinnamon_swirl }
import ./rules/starters { cold_snap, first_flick }
import ./rules/vector { point }

with test_tabs

test "the keyboard can read a temperature away from the dropper" {
  tab = open_game()
  for _ in 0..30 { tab.press("k") }
  temperature = first_flick.after([]).heat.under(point(150, 550))
  expect reading(tab) == "{temperature}°C under the probe: water sizzles"
}

test "I, J, K and L walk the reading a cell at a time, the way that they point on the screen" {
  set_time_limit(120s)
  (screen, up, right) =
    each((desktop, point(0, -5), point(5, 0)), (upright, point(5, 0), point(0, 5)))
  moves = [("i", up), ("k", up * -1.0), ("l", right), ("j", right * -1.0)]
  tab = open_game(on: screen)

  // This dropper is near a corner, so the walk runs into the griddle's edges.
  choose_dish(tab, cinnamon_swirl)
  heat = cinnamon_swirl.after([]).heat
  var rng = random.new(1), place = point(132.5, 532.5)
  for (key, step) in moves.reversed() + moves {
    for _ in 0..rng.between(28, 40) {
      tab.press(key)
      place = point((place.x + step.x).clamp(2.5, 957.5), (place.y + step.y).clamp(2.5, 597.5))
      expect reading(tab).starts_with("{heat.under(place)}°C under the probe")
    }
  }
}

test "the probe is ringed on the griddle, until the pointer takes over or the dish changes" {
  tab = open_game()
  for _ in 0..30 { tab.press("k") }
  wait(200ms)
  expect color_on_griddle(tab, 160.5, 552.5).green == 255
  if each(false, true) { point_on_griddle(tab, 500, 300) } else { choose_dish(tab, cold_snap) }
  wait(200ms)
  expect color_on_griddle(tab, 160.5, 552.5).green < 100 and not reading(tab).contains("probe")
}
