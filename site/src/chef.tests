import test_tabs { BrowserTab, css, wait }
import ./helpers { choose_dish, color_on_griddle, number_at, open_dish, open_game, play }
import ./paint/heat_map { Color }
import ./rules/banquets { harvest_feast, table_for_two }
import ./rules/mains { full_breakfast, second_helping }
import ./rules/samples { fill_a }
import ./rules/shot { Shot }
import ./rules/starters { first_flick }

with test_tabs

const advice_color = Color { red: 166, green: 245, blue: 200 }

test "the chef's advice is drawn and written, lasts through a reheat, and goes with the dish" {
  tab = open_game()

  // This point is 500 units from the dropper, at 16 degrees above the right.
  expect color_on_griddle(tab, 630.6, 262.2) != advice_color
  tab.click("Ask the chef")
  tab.click("Reheat")
  wait(200ms)
  expect color_on_griddle(tab, 630.6, 262.2) == advice_color
  expect tab.has_text(css(".chef p"), "I'd aim -16° at 70%. The size")
  choose_dish(tab, second_helping)
  expect not tab.is_visible(css(".chef p"))
  tab.click("Ask the chef")
  expect tab.has_text(css(".chef p"), "I'd aim 0° at 55%, and then -1° at 95%. The size")
}

test "the chef's line leaves the numbers on Full Breakfast's beads whole" {
  tab = open_game()
  tab.set_reduced_motion(true)
  choose_dish(tab, full_breakfast)
  (x, y) = each((380.0, 100.0), (890.0, 300.0), (660.0, 510.0))
  whole = number_at(tab, x, y)
  tab.click("Ask the chef")
  wait(200ms)
  expect number_at(tab, x, y) == whole
}

test "a newcomer is told what to do, until they've done it" {
  tab = open_game()
  expect tab.is_visible("Pull back anywhere on the griddle, and let go.")
  play(tab, Shot { size: 8, angle: 90, power: 80 })
  tab.click("Reheat")
  expect not tab.is_visible("Pull back anywhere on the griddle, and let go.")
}

// Each place is 500 units from Table for Two's dropper, at its own shot's angle.
fn lines_shown(tab: BrowserTab) -> List<Text> {
  wait(2s)  // The steam clears.
  [("A", 570.3, 284.6), ("B", 563.2, 268.7)]
    .filter(((_, x, y)) => color_on_griddle(tab, x, y).green > 220)
    .map(((letter, _, _)) => letter)
}

test "the chef gives a banquet's order, and draws the way to its first open cup alone" {
  set_time_limit(120s)
  tab = open_dish(table_for_two)
  tab.click("Ask the chef")
  expect tab.texts(css(".chef p")) == [
    "“On a fresh griddle, I'd fill A by -23° at 70%, then B by -25° at 70%. The sizes are up to you.”",
  ]
  expect lines_shown(tab) == ["A"]
  play(tab, fill_a)
  expect lines_shown(tab) == ["B"]
  tab.click("Reheat")
  play(tab, Shot { size: 37, angle: -26, power: 70 })
  expect lines_shown(tab) == ["A"]
  choose_dish(tab, first_flick)
  expect not tab.is_visible(css(".chef p"))
}

test "the chef gives both flicks for a cup that takes two" {
  tab = open_dish(harvest_feast)
  tab.click("Ask the chef")
  expect tab.texts(css(".chef p")) == [
    "“On a fresh griddle, I'd fill A by -18° at 45%, then B by -20° at 80%, then C by -16° at 100%, "
      + "then D by 37° at 40% and 37° at 100%. The sizes are up to you.”",
  ]
}
