// A banquet on the page, from the menu to its card of stars.
import test_tabs { BrowserTab, css, wait }
import ./helpers { attempts, choose_dish, dials, open_game, play }
import ./rules/shot { Shot }

with test_tabs

const fill_a = Shot { size: 17, angle: -23, power: 70 }
const fill_b = Shot { size: 37, angle: -25, power: 70 }

fn table_for_two() -> BrowserTab {
  tab = open_game()
  choose_dish(tab, 13)
  tab
}

test "case 1: only the last cup's dough brings the card, and saves stars" {
  tab = table_for_two()
  play(tab, fill_a)
  wait(2s)
  expect attempts(tab) == ["1. Size 17 arrived in A as 12. Dough!"]
  expect not tab.is_visible(css(".verdict")) and tab.stored(:local, "scorebook") is none
  expect dials(tab) == ["17", "-23°", "70%"]
  expect tab.texts(css(".reading")) == ["316°C under the dropper: water glides"]

  (size, amount, stars, ideal) = each((37, 30, 3, "Met"), (38, 31, 2, "Missed"))
  play(tab, Shot { ..fill_b, size })
  wait(1s)
  expect attempts(tab)[1] == "2. Size {size} arrived in B as {amount}. Dough!"
  expect tab.texts(css(".verdict li")) == [
    "Met: Fill every cup",
    "Met: Take no more than 2 flicks",
    "{ideal}: Give every cup its ideal",
  ]
  expect tab.count(css(".verdict .earned")) == stars
  expect tab.stored(:local, "scorebook") == "\{\"best\":\{\"Table for Two\":{stars}}}"
}

test "a flick's result is judged by the cup that it names" {
  tab = table_for_two()
  play(tab, Shot { ..fill_a, size: 35 })
  expect attempts(tab) == ["1. Size 35 arrived in A as 30. Too wet!"]
  tab.click("Reheat")
  play(tab, Shot { ..fill_b, angle: -26 })
  play(tab, fill_a)
  expect attempts(tab)
    == ["1. Size 37 arrived in B as 30. Dough!", "2. Size 17 arrived in A as 7. Too dry!"]
}

test "the banquets follow Full Breakfast in the menu, under their own heading" {
  tab = open_game()
  tab.click("Menu")
  expect tab.texts(css(".dishes h3, .dishes .name"))[11..]
    == ["Full Breakfast", "Banquets", "Table for Two"]
}
