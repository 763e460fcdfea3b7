// Presses that come late, or twice, and so land on something that the player didn't mean.
import test_tabs { BrowserTab, css, wait }
import ./helpers { Screen, attempts, line_up, open_on, tab_to, table_for_two, wait_for_rest }
import ./rules/shot { Shot }

with test_tabs

const fill_a = Shot { size: 17, angle: -23, power: 70 }

test "a press on Hurry that outlasts the shot flicks nothing, and the next press flicks" {
  set_time_limit(120s)
  is_finger = each(false, true)
  tab = table_for_two()
  line_up(tab, fill_a)
  tab.click("Flick")
  wait(1s)
  if is_finger {
    tab.finger_down("Hurry", 20, 20)
  } else {
    tab.point_at("Hurry", 20, 20)
    tab.pointer_down()
  }

  wait_for_rest(tab)
  if is_finger { tab.finger_up() } else { tab.pointer_up() }
  expect attempts(tab) == ["1. Size 17 arrived in A as 12. Dough!"]

  line_up(tab, Shot { size: 37, angle: -25, power: 70 })
  if is_finger { tab.tap("Flick") } else { tab.click("Flick") }
  wait_for_rest(tab)
  wait(1s)
  expect attempts(tab)[1..] == ["2. Size 37 arrived in B as 30. Dough!"]
  expect tab.count(css(".verdict .earned")) == 3
}

// Every way to ask for a flick. Space is the game's, unless Tab has led to the button.
type Way = mouse | finger | enter | space | tabbed_space | mouse_pull | finger_pull

fn begin(tab: BrowserTab, way: Way) {
  button = css(".controls .primary")
  if way is :enter | :tabbed_space { tab_to(tab, button) }
  match way {
    :mouse | :mouse_pull => {
      tab.point_at(if way == :mouse { button } else { css("canvas") }, 20, 20)
      tab.pointer_down()
    }
    :finger => tab.finger_down(button, 20, 20)
    :finger_pull => tab.finger_down(css("canvas"), 20, 20)
    :enter => tab.key_down("enter")
    :space | :tabbed_space => tab.key_down("space")
  }
}

fn finish(tab: BrowserTab, way: Way) {
  if way == :mouse_pull { tab.point_at(css("canvas"), 120, 20) }
  if way == :finger_pull { tab.finger_move(css("canvas"), 120, 20) }
  match way {
    :mouse | :mouse_pull => tab.pointer_up()
    :finger | :finger_pull => tab.finger_up()
    :enter | :space | :tabbed_space => {
      key = if way == :enter { "enter" } else { "space" }
      tab.key_repeat(key)
      tab.key_up(key)
    }
  }
}

fn flicks_in(tab: BrowserTab) -> Int { attempts(tab).last()?.cut('.').0.to_int() else 0 }

// What happens while the press is held.
type Meanwhile = shot_ends | long_wait | other_key | reheat

test "a press of any kind flicks just if it begins after the shot, whatever happens while it's held" {
  set_time_limit(120s)
  way = Way.all[each(0..7)]
  tab = open_on(Screen { width: 900, height: 620 })
  for meanwhile in Meanwhile.all {
    tab.click("Reheat")
    tab.click("Flick")
    wait(100ms)
    begin(tab, way)
    wait(100ms)
    if meanwhile == :reheat { tab.press("r") } else { wait_for_rest(tab) }
    if meanwhile == :long_wait { wait(3s) }
    if meanwhile == :other_key { tab.press("i") }
    finish(tab, way)
    taken = if meanwhile == :reheat { 0 } else { 1 }
    expect (way, meanwhile, flicks_in(tab)) == (way, meanwhile, taken)

    begin(tab, way)
    finish(tab, way)
    expect (way, meanwhile, flicks_in(tab)) == (way, meanwhile, taken + 1)
  }
}
