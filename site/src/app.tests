import test_tabs { css, wait }
import ./helpers { attempts, line_up, open_game, play, wait_for_rest }
import ./rules/shot { Shot }

with test_tabs

test "the ticket gives the order, and says how each of the last three flicks ended" {
  tab = open_game()
  expect tab.texts(css(".order")) == ["The flour needs 10 to 18 units, ideally 14."]
  expect attempts(tab) == ["No flicks yet."]
  play(tab, Shot { size: 10, angle: -90, power: 60 })
  play(tab, Shot { size: 15, angle: -16, power: 70 })
  play(tab, Shot { size: 25, angle: -15, power: 70 })
  expect attempts(tab) == [
    "1. Size 10 boiled away.",
    "2. Size 15 arrived as 9. Too dry!",
    "3. Size 25 arrived as 19. Too wet!",
  ]
  play(tab, Shot { size: 30, angle: 0, power: 10 })
  expect attempts(tab).size == 3 and attempts(tab)[2] == "4. Size 30 came to rest as 29."
}

test "the gauge follows the size that's chosen, and then the drop as it shrinks" {
  tab = open_game()
  line_up(tab, Shot { size: 24, angle: -16, power: 70 })
  expect tab.texts(css(".dial b")) == ["24", "-16°", "70%"]
  expect tab.texts(css(".marker")) == ["24"]
  tab.click("Flick")
  wait(1s)
  expect attempts(tab) == ["1. Size 24 is under way…"] and tab.texts(css(".marker")) == ["21"]
  wait_for_rest(tab)
  expect attempts(tab) == ["1. Size 24 arrived as 18. Dough!"]
    and tab.texts(css(".marker")) == ["18"]
  (marker, wanted) = (tab.bounding_box(css(".marker")), tab.bounding_box(css(".wanted")))
  expect wanted.x + 0.9 * wanted.width < marker.x + marker.width / 2.0 < wanted.x + wanted.width
}

test "reheating in the middle of a shot clears the griddle, and keeps the aim" {
  tab = open_game()
  line_up(tab, Shot { size: 20, angle: -16, power: 70 })
  tab.click("Flick")
  wait(500ms)
  tab.click("Reheat")
  wait(3s)
  expect attempts(tab) == ["No flicks yet."] and tab.value("Aim") == "-16"
}

test "a double click on Flick takes one shot" {
  tab = open_game()
  tab.double_click("Flick")
  wait_for_rest(tab)
  expect attempts(tab).size == 1
}

test "muting lasts through a reload" {
  tab = open_game()
  expect tab.attribute("Mute", "aria-pressed") == "false"
  tab.click("Mute")
  tab.reload()
  expect tab.attribute("Mute", "aria-pressed") == "true"
}
