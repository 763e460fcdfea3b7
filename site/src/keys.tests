import test_tabs { BrowserTab, css, role, wait }
import ./helpers {
  attempts, dials, line_up, open_dish, open_game, point_on_griddle, tab_to, wait_for_rest,
}
import ./rules/samples { perfect_shot }
import ./rules/shot { Shot }
import ./rules/starters { cold_snap }

with test_tabs

test "a shot can be lined up, taken and undone from the keyboard" {
  tab = open_game()
  for key in ["left", "left", "right", "up", "up", "up", "down", "s", "s", "w"] { tab.press(key) }
  expect dials(tab) == ["19", "-1°", "72%"]
  tab.press("space")
  expect attempts(tab) == ["1. Size 19 is under way…"]
  tab.press("r")
  expect attempts(tab) == ["No flicks yet."]
}

test "the aim comes round past 180 degrees" {
  tab = open_game()
  tab.type("Aim", "180")
  tab.click("Reheat")
  tab.press("right")
  expect tab.value("Aim") == "-179"
}

test "the keys stop at the largest size and the least power, but the aim comes round past -180" {
  tab = open_game()
  line_up(tab, Shot { size: 40, angle: -180, power: 10 })
  tab.click(css("h1"))
  for key in ["w", "left", "down"] { tab.press(key) }
  expect dials(tab) == ["40", "179°", "10%"]
}

test "holding Space flicks one drop" {
  tab = open_game()
  tab.key_down("space")
  wait_for_rest(tab)
  tab.key_repeat("space")
  expect attempts(tab) == ["1. Size 20 boiled away."]
}

test "a slider keeps its arrow keys, and a button that's reached without a click keeps Space" {
  tab = open_game()
  tab.press_in("Size", "right")
  expect dials(tab) == ["21", "0°", "70%"]
  tab.press_in("Reheat", "space")
  expect attempts(tab) == ["No flicks yet."]
}

test "Escape gives up a pull" {
  tab = open_game()
  point_on_griddle(tab, 500, 300)
  tab.pointer_down()
  point_on_griddle(tab, 500, 400)
  tab.press("escape")
  tab.pointer_up()
  expect dials(tab) == ["20", "0°", "70%"] and attempts(tab) == ["No flicks yet."]
}

test "the game's keys do nothing while the help is open" {
  tab = open_game()
  tab.click("How to play")
  expect tab.has_text(role(:dialog), "Bigger drop")
  expect tab.has_text(role(:dialog), "Space flicks, whatever you clicked last.")
  tab.press("w")
  tab.press("escape")
  expect not tab.is_visible(role(:dialog)) and tab.value("Size") == "20"
}

fn press_often(tab: BrowserTab, key: Str, times: Int) {
  for _ in 0..times { tab.press(key) }
}

fn expect_space_to_flick(tab: BrowserTab, ending: Str) {
  tab.press("space")
  expect not tab.is_visible(role(:dialog))
  wait_for_rest(tab)
  expect attempts(tab) == [ending]
}

test "Space flicks once the help has been closed" {
  tab = open_game()
  tab.click("How to play")
  tab.click("Back to the griddle")
  press_often(tab, "left", 16)
  expect_space_to_flick(tab, "1. Size 20 arrived as 14. Dough!")
}

test "Space flicks once a dish has been chosen" {
  tab = open_dish(cold_snap)
  press_often(tab, "w", 13)
  press_often(tab, "right", 14)
  press_often(tab, "up", 15)
  expect_space_to_flick(tab, "1. Size 33 arrived as 14. Dough!")
}

test "Space flicks after a click on a button, and leaves that button alone" {
  tab = open_game()
  button = each("Reheat", "Mute", "Ask the chef")
  tab.click(button)
  expect_space_to_flick(tab, "1. Size 20 boiled away.")
  expect (tab.attribute("Mute", "aria-pressed") == "true") == (button == "Mute")
  expect tab.is_visible(css(".chef p")) == (button == "Ask the chef")
}

test "Space presses a button that was reached by Tab, until a key aims" {
  tab = open_game()
  expect_space_to_flick(tab, "1. Size 20 boiled away.")
  tab_to(tab, "Reheat")
  tab.press("space")
  expect attempts(tab) == ["No flicks yet."]
  tab.press("left")
  expect_space_to_flick(tab, "1. Size 20 boiled away.")
}

test "a click or a tap takes Space back from a button that was reached by Tab" {
  tab = open_game()
  tab_to(tab, "Reheat")
  if each(false, true) { tab.tap("Reheat") } else { tab.click("Reheat") }
  expect_space_to_flick(tab, "1. Size 20 boiled away.")
}

// A button is also down for a moment after a tap.
test "letting go of the Space that flicked doesn't press a button that's down" {
  tab = open_game()
  tab.hover("Mute")
  tab.pointer_down()
  tab.press("space")
  expect attempts(tab) == ["1. Size 20 is under way…"]
  expect tab.attribute("Mute", "aria-pressed") == "false"
}

test "Space opens the menu, chooses a dish and then flicks" {
  tab = open_game()
  tab_to(tab, "Menu")
  tab.press("space")
  wait(1s)
  tab_to(tab, css(".dish", showing: "Cold Snap"))
  tab.press("space")
  expect tab.texts(css("h2")) == ["Cold Snap"] and attempts(tab) == ["No flicks yet."]
  expect_space_to_flick(tab, "1. Size 20 boiled away.")
}

test "Space on the card of stars starts the next dish, and flicks nothing" {
  tab = open_game()
  line_up(tab, perfect_shot)
  tab.click("Flick")
  wait_for_rest(tab)
  wait(1s)
  tab.press("space")
  expect tab.texts(css("h2")) == ["Cold Snap"] and attempts(tab) == ["No flicks yet."]
}

test "a Space that's held from the flick doesn't go on to press the card of stars" {
  tab = open_game()
  line_up(tab, perfect_shot)
  tab.key_down("space")
  wait_for_rest(tab)
  wait(1s)
  tab.key_repeat("space")
  tab.key_up("space")
  expect tab.is_visible("Perfect dough!")
}

test "a Space that's held from the flick doesn't go on to press a button in a dialog" {
  tab = open_game()
  tab.key_down("space")
  tab.click("How to play")
  tab.key_repeat("space")
  tab.key_up("space")
  expect tab.is_visible(role(:dialog))
}

test "the game's keys do nothing behind a dialog, even once Tab has gone past its last button" {
  tab = open_game()
  tab.click("How to play")
  press_often(tab, "tab", each(1, 2, 3))
  tab.press("w")
  tab.press("escape")
  expect tab.value("Size") == "20"
}

test "a Tab that switches tabs or windows doesn't give Space to a button" {
  tab = open_game()
  tab.click("Reheat")
  tab.press(each("ctrl+tab", "alt+tab"))
  expect_space_to_flick(tab, "1. Size 20 boiled away.")
}

test "Space starts the next dish after dough that was made behind the help" {
  tab = open_game()
  line_up(tab, perfect_shot)
  tab.click("Flick")
  tab.click("How to play")
  wait(4s)
  tab.press("escape")
  wait(1s)
  tab.press("space")
  expect tab.texts(css("h2")) == ["Cold Snap"]
}

test "the card of stars has the focus once a dialog closes, whenever that was opened" {
  set_time_limit(120s)
  tab = open_game()
  line_up(tab, perfect_shot)
  tab.double_click("Flick")

  // These come during the shot, between the dough and its card, and after the card.
  wait(each(0ms, 800ms, 2s))
  tab.click(each("Menu", "How to play"))
  wait(2s)
  tab.press("escape")
  wait(1s)
  expect tab.is_focused("Next dish")
}
