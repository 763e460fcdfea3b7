import test_tabs { css, wait }
import ./helpers { attempts, choose_dish, line_up, open_game, play, tally, wait_for_rest }
import ./rules/mains { full_breakfast }
import ./rules/menu
import ./rules/samples { perfect_shot }
import ./rules/shot { Shot }

with test_tabs

test "the ticket gives the order, and says how each of the last three flicks ended" {
  tab = open_game()
  expect tab.texts(css(".order")) == ["The flour needs 10 to 18 units, ideally 14."]
  expect attempts(tab) == ["No flicks yet."]
  play(tab, Shot { size: 10, angle: -90, power: 60 })
  play(tab, Shot { size: 15, angle: -16, power: 70 })
  play(tab, Shot { size: 25, angle: -15, power: 70 })
  expect attempts(tab) == [
    "1. Size 10 boiled away.",
    "2. Size 15 arrived as 9. Too dry!",
    "3. Size 25 arrived as 19. Too wet!",
  ]
  play(tab, Shot { size: 30, angle: 0, power: 10 })
  expect attempts(tab).size == 3 and attempts(tab)[2] == "4. Size 30 came to rest as 29."
}

test "the gauge follows the size that's chosen, and then the drop as it shrinks" {
  tab = open_game()
  line_up(tab, Shot { size: 24, angle: -16, power: 70 })
  expect tab.texts(css(".dial b")) == ["24", "-16°", "70%"]
  expect tab.texts(css(".marker")) == ["24"]
  tab.click("Flick")
  wait(1s)
  expect attempts(tab) == ["1. Size 24 is under way…"] and tab.texts(css(".marker")) == ["21"]
  wait_for_rest(tab)
  expect attempts(tab) == ["1. Size 24 arrived as 18. Dough!"]
    and tab.texts(css(".marker")) == ["18"]
  (marker, wanted) = (tab.bounding_box(css(".marker")), tab.bounding_box(css(".wanted")))
  expect wanted.x + 0.9 * wanted.width < marker.x + marker.width / 2.0 < wanted.x + wanted.width
}

test "reheating in the middle of a shot clears the griddle, and keeps the aim" {
  tab = open_game()
  line_up(tab, perfect_shot)
  tab.click("Flick")
  wait(500ms)
  tab.click("Reheat")
  wait(3s)
  expect attempts(tab) == ["No flicks yet."] and tab.value("Aim") == "-16"
}

test "hurrying one shot doesn't hurry the next" {
  tab = open_game()
  play(tab, Shot { size: 40, angle: -16, power: 70 })
  tab.click("Flick")
  wait(1s)
  expect attempts(tab) == ["1. Size 40 arrived as 34. Too wet!", "2. Size 40 is under way…"]
}

test "a double click on Flick takes one shot" {
  tab = open_game()
  tab.double_click("Flick")
  wait_for_rest(tab)
  expect attempts(tab).size == 1
}

test "muting lasts through a reload" {
  tab = open_game()
  expect tab.attribute("Mute", "aria-pressed") == "false"
  tab.click("Mute")
  tab.reload()
  expect tab.attribute("Mute", "aria-pressed") == "true"
}

// Any sound would panic in `sound.fading`.
test "a muted game makes no sound for a flick, a rim, a merge, steam or dough" {
  tab = open_game()
  tab.click("Mute")
  choose_dish(tab, full_breakfast)
  play(tab, full_breakfast.recipe[0])
  expect attempts(tab) == ["1. Size 29 arrived as 45. Dough!"]
}

test "the whole menu can be cooked in order, for every star" {
  set_time_limit(180s)
  tab = open_game()
  tab.resize(800, 500)
  for index, dish in menu.dishes {
    expect tab.texts(css("h2")) == [dish.name]
    place = if index < 12 { "{index + 1} of 12" } else { "{index - 11} of 4" }
    expect tab.has_text(css(".heading"), "{place} · Par {dish.recipe.size}")
    for shot in dish.recipe { play(tab, shot) }
    wait(800ms)
    expect tab.is_visible("Perfect dough!")
    if index < 15 { tab.click("Next dish") }
  }

  expect tally(tab) == "48 / 48" and tab.is_visible("Try a special")
}

test "a shot ends the same way at any frame rate, and after the tab has been hidden" {
  tab = open_game()
  tab.set_frame_rate(each(3, 50))
  line_up(tab, perfect_shot)
  tab.click("Flick")
  wait(500ms)
  tab.hide()
  wait(1m)
  tab.show()
  wait_for_rest(tab)
  expect attempts(tab) == ["1. Size 20 arrived as 14. Dough!"]
}

test "random clicks and keys never break the page" {
  set_time_limit(120s)
  tab = open_game()
  tab.set_frame_rate(1)
  tab.run_random_steps(40)
}
