import test_tabs { role }
import ./helpers { attempts, dials, open_game, point_on_griddle, wait_for_rest }

with test_tabs

test "a shot can be lined up, taken and undone from the keyboard" {
  tab = open_game()
  for key in ["left", "left", "right", "up", "up", "up", "down", "s", "s", "w"] { tab.press(key) }
  expect dials(tab) == ["19", "-1°", "72%"]
  tab.press("space")
  expect attempts(tab) == ["1. Size 19 is under way…"]
  tab.press("r")
  expect attempts(tab) == ["No flicks yet."]
}

test "the aim comes round past 180 degrees" {
  tab = open_game()
  tab.type("Aim", "180")
  tab.click("Reheat")
  tab.press("right")
  expect tab.value("Aim") == "-179"
}

test "holding Space flicks one drop" {
  tab = open_game()
  tab.key_down("space")
  wait_for_rest(tab)
  tab.key_repeat("space")
  expect attempts(tab) == ["1. Size 20 boiled away."]
}

test "a slider keeps its arrow keys, and a button keeps Space" {
  tab = open_game()
  tab.press_in("Size", "right")
  expect dials(tab) == ["21", "0°", "70%"]
  tab.press_in("Reheat", "space")
  expect attempts(tab) == ["No flicks yet."]
}

test "Escape gives up a pull" {
  tab = open_game()
  point_on_griddle(tab, 500, 300)
  tab.pointer_down()
  point_on_griddle(tab, 500, 400)
  tab.press("escape")
  tab.pointer_up()
  expect dials(tab) == ["20", "0°", "70%"] and attempts(tab) == ["No flicks yet."]
}

test "the game's keys do nothing while the help is open" {
  tab = open_game()
  tab.click("How to play")
  expect tab.has_text(role(:dialog), "Bigger drop")
  tab.press("w")
  tab.press("escape")
  expect not tab.is_visible(role(:dialog)) and tab.value("Size") == "20"
}
