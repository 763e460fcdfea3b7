import test_tabs { BrowserTab, css }
import ./helpers { open_game }
import ./rules/menu
import ./rules/vector { point }

with test_tabs

fn reading(tab: BrowserTab) -> Text { tab.texts(css(".reading"))[0] }

test "the keyboard can read a temperature away from the dropper" {
  tab = open_game()
  for _ in 0..30 { tab.press("k") }
  temperature = menu.dishes[0].after([]).heat.under(point(150, 550))
  expect reading(tab) == "{temperature}°C under the probe: water sizzles"
}
