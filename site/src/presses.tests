// Presses that come late, or twice, and so land on something that the player didn't mean.
import test_tabs { BrowserTab, css, wait }
import ./helpers {
  Screen, attempts, desktop, dish_in, flicks_in, line_up, open_dish, open_game, play, reload,
  stars_on_card, tab_to, upright, upright_touch, wait_for_rest,
}
import ./rules/banquets { harvest_feast, table_for_two }
import ./rules/round { Round }
import ./rules/samples { fill_a, fill_b, kept_text }
import ./rules/shot { Shot }
import ./rules/starters { first_flick }
import ./rules/vector { Vector, point }

with test_tabs

test "a press on Hurry that outlasts the shot flicks nothing, and the next press flicks" {
  set_time_limit(120s)
  is_finger = each(false, true)
  tab = open_dish(table_for_two)
  line_up(tab, fill_a)
  tab.click("Flick")
  wait(1s)
  if is_finger {
    tab.finger_down("Hurry", 20, 20)
  } else {
    tab.point_at("Hurry", 20, 20)
    tab.pointer_down()
  }

  wait_for_rest(tab)
  if is_finger { tab.finger_up() } else { tab.pointer_up() }
  expect attempts(tab) == ["1. Size 17 arrived in A as 12. Dough!"]

  line_up(tab, fill_b)
  if is_finger { tab.tap("Flick") } else { tab.click("Flick") }
  wait_for_rest(tab)
  expect stars_on_card(tab) == 3
  expect attempts(tab)[1..] == ["2. Size 37 arrived in B as 30. Dough!"]
}

// Every way to ask for a flick. Space is the game's, unless Tab has led to the button.
type Way = mouse | finger | enter | space | tabbed_space | mouse_pull | finger_pull

fn begin(tab: BrowserTab, way: Way) {
  button = css(".controls .primary")
  if way is :enter | :tabbed_space { tab_to(tab, button) }
  match way {
    :mouse | :mouse_pull => {
      tab.point_at(if way == :mouse { button } else { css("canvas") }, 20, 20)
      tab.pointer_down()
    }
    :finger => tab.finger_down(button, 20, 20)
    :finger_pull => tab.finger_down(css("canvas"), 20, 20)
    :enter => tab.key_down("enter")
    :space | :tabbed_space => tab.key_down("space")
  }
}

fn finish(tab: BrowserTab, way: Way) {
  if way == :mouse_pull { tab.point_at(css("canvas"), 120, 20) }
  if way == :finger_pull { tab.finger_move(css("canvas"), 120, 20) }
  match way {
    :mouse | :mouse_pull => tab.pointer_up()
    :finger | :finger_pull => tab.finger_up()
    :enter | :space | :tabbed_space => {
      key = if way == :enter { "enter" } else { "space" }
      tab.key_repeat(key)
      tab.key_up(key)
    }
  }
}

// What happens while the press is held.
type Meanwhile = shot_ends | long_wait | other_key | reheat

test "a press of any kind flicks just if it begins after the shot, whatever happens while it's held" {
  set_time_limit(120s)
  way = Way.all[each(0..7)]
  tab = open_game(on: Screen { width: 900, height: 620 })
  for meanwhile in Meanwhile.all {
    tab.click("Reheat")
    tab.click("Flick")
    wait(100ms)
    begin(tab, way)
    wait(100ms)
    if meanwhile == :reheat { tab.press("r") } else { wait_for_rest(tab) }
    if meanwhile == :long_wait { wait(3s) }
    if meanwhile == :other_key { tab.press("i") }
    finish(tab, way)
    taken = if meanwhile == :reheat { 0 } else { 1 }
    expect (way, meanwhile, flicks_in(tab)) == (way, meanwhile, taken)

    begin(tab, way)
    finish(tab, way)
    expect (way, meanwhile, flicks_in(tab)) == (way, meanwhile, taken + 1)
  }
}

fn three_cups_on(screen: Screen) -> BrowserTab {
  tab = open_dish(harvest_feast, on: screen)
  for shot in harvest_feast.recipe[..3] { play(tab, shot) }
  expect_three_cups(tab)
  tab
}

fn expect_three_cups(tab: BrowserTab) {
  expect dish_in(tab) == "Harvest Feast" and flicks_in(tab) == 3
  expect tab.texts(css(".cups tbody tr > :nth-child(4)")) == ["6", "13", "21", "open"]
}

// Puts a pointer down at a place in the window, or a key down wherever the focus is. Naming a dish
// would scroll it into view, and so away from that place.
fn begin_at(tab: BrowserTab, way: Way, place: Vector) {
  whole = css(if tab.is_visible(css("dialog")) { "dialog" } else { ".kitchen" })
  box = tab.bounding_box(whole)
  match way {
    :mouse => {
      tab.point_at(whole, place.x - box.x, place.y - box.y)
      tab.pointer_down()
    }
    :finger => tab.finger_down(whole, place.x - box.x, place.y - box.y)
    else => tab.key_down(if way == :enter { "enter" } else { "space" })
  }
}

fn tap_at(tab: BrowserTab, place: Vector) {
  begin_at(tab, :finger, place)
  tab.finger_up()
}

fn middle_of_menu(tab: BrowserTab) -> Vector {
  tab.focus("Menu")
  box = tab.bounding_box("Menu")
  point(box.x + box.width / 2.0, box.y + box.height / 2.0)
}

test "a second tap or Enter on Menu leaves the banquet alone" {
  set_time_limit(120s)
  screen = each(upright_touch, desktop)
  tab = three_cups_on(screen)
  place = middle_of_menu(tab)
  if screen.is_touch {
    tab.tap("Menu")
    wait(600ms)
    tap_at(tab, place)
  } else {
    tab.press("enter")
    wait(300ms)
    tab.press("enter")
  }

  expect_three_cups(tab)
  tab.reload()
  expect_three_cups(tab)
}

test "a dish that's where Menu was can be chosen a second after the menu appears" {
  set_time_limit(120s)
  tab = three_cups_on(upright_touch)
  place = middle_of_menu(tab)
  tab.tap("Menu")
  wait(1s)
  tap_at(tab, place)
  expect dish_in(tab) == "Cinnamon Swirl" and attempts(tab) == ["No flicks yet."]
}

const ways_to_click: List<Way> = [:mouse, :finger, :enter, :tabbed_space]

// In these windows, Menu's place is taken by a dish, and by the button for a special.
test "a press in the menu starts nothing just if it's early, and repeats the press on Menu" {
  set_time_limit(120s)
  turn = each(0..4)
  first = ways_to_click[turn]
  (screen, dish) = if turn % 2 == 0 {
    (upright, harvest_feast)
  } else {
    (Screen { width: 568, height: 260 }, first_flick)
  }

  stray = Shot { size: 10, angle: 180, power: 60 }
  one_flick = kept_text(dish.name, flicks: [stray], fillers: Round(dish).fillers, dials: stray)
  tab = open_game(on: screen)
  for second in ways_to_click {
    for (pause, hold) in [(0ms, 0ms), (550ms, 0ms), (300ms, 1s), (1s, 0ms)] {
      tab.store(:local, "round", one_flick)
      reload(tab, pause: 0ms)
      tab_to(tab, "Menu")
      place = middle_of_menu(tab)
      begin_at(tab, first, place)
      finish(tab, first)
      wait(pause)
      begin_at(tab, second, place)
      wait(hold)
      finish(tab, second)

      is_repeat = second is :mouse | :finger or second == first
      kept = if is_repeat and pause < 1s { 1 } else { 0 }
      expect (second, pause, flicks_in(tab)) == (second, pause, kept)
    }
  }
}

test "a click outside the menu still closes it" {
  tab = open_game(on: desktop)
  tab.click("Menu")
  wait(1s)
  begin_at(tab, :mouse, point(5, 400))
  tab.pointer_up()
  expect not tab.is_visible(css("dialog"))
}
