import test_tabs { BrowserTab, css, open_blank_tab, wait }
import ./helpers {
  attempts, color_on_griddle, desktop, dials, on_canvas, open_game, point_on_griddle, pull_back,
  wait_for_rest,
}
import ./keys

with test_tabs

test "pulling back aims the drop, and letting go flicks it" {
  tab = open_game()
  pull_back(tab)
  expect dials(tab) == ["20", "-16°", "70%"] and attempts(tab) == ["No flicks yet."]
  tab.pointer_up()
  wait_for_rest(tab)
  expect attempts(tab) == ["1. Size 20 arrived as 14. Dough!"]
  expect dials(tab) == ["20", "-16°", "70%"]
}

test "a pull that goes back to where it began takes no shot, and leaves the aim as it was" {
  tab = open_game()
  pull_back(tab)
  point_on_griddle(tab, 495, 302)
  tab.pointer_up()
  expect dials(tab) == ["20", "0°", "70%"] and attempts(tab) == ["No flicks yet."]
}

test "a pull that begins while a drop is under way takes no shot" {
  tab = open_game()
  tab.click("Flick")
  pull_back(tab)
  wait_for_rest(tab)
  tab.pointer_up()
  expect attempts(tab) == ["1. Size 20 boiled away."]
}

test "a second finger doesn't disturb a pull, and an interrupted pull takes no shot" {
  tab = open_blank_tab()
  tab.add_touch_screen()
  tab.visit("/")
  (x, y) = on_canvas(tab, 500, 300)
  tab.finger_down(css("canvas"), x, y)
  tab.finger_move(css("canvas"), x, y + 250.0)
  tab.finger_down(css("canvas"), 100, 100, finger: 2)
  tab.finger_move(css("canvas"), 50, 100, finger: 2)
  tab.finger_up(finger: 2)
  expect dials(tab) == ["20", "-90°", "100%"]
  tab.cancel_touch()
  expect dials(tab) == ["20", "0°", "70%"] and attempts(tab) == ["No flicks yet."]
}

// test/mouse.mjs tries a right click.
test "a pull is given up when the window loses the focus" {
  tab = open_game(on: desktop)
  canvas = tab.bounding_box(css("canvas"))
  tab.point_at(css("canvas"), canvas.width / 2.0, canvas.height / 2.0)
  tab.pointer_down()
  tab.point_at(css("canvas"), canvas.width / 2.0, canvas.height / 2.0 + 200.0)
  expect dials(tab) == ["20", "-90°", "100%"]
  tab.hide()
  tab.show()
  tab.pointer_up()
  expect dials(tab) == ["20", "0°", "70%"] and attempts(tab) == ["No flicks yet."]
}

test "the wheel sizes the drop, within the dropper's limits" {
  tab = open_game()
  tab.scroll_by(css("canvas"), 0, -100)
  expect tab.value("Size") == "21"
  tab.type("Size", "8")
  tab.scroll_by(css("canvas"), 0, 100)
  expect tab.value("Size") == "8"
}

// test/mouse.mjs tries a turn with Ctrl held.
test "a trackpad's small turns add up" {
  tab = open_game()
  for size in ["20", "20", "21"] {
    tab.scroll_by(css("canvas"), 0, -20)
    expect tab.value("Size") == size
  }
}

fn has_dot_below_dropper(tab: BrowserTab) -> Bool {
  any step in 0..16 { color_on_griddle(tab, 150, 450.0 + F64(step)).blue > 240 }
}

test "the guide's dots lie the way that the drop is aimed" {
  tab = open_game()
  expect not has_dot_below_dropper(tab)
  tab.type("Aim", "90")
  wait(200ms)
  expect has_dot_below_dropper(tab)
}

test "an arrow key during a pull that's given up doesn't keep the pull's aim" {
  tab = open_game()
  pull_back(tab)
  tab.press("left")
  tab.press("escape")
  tab.pointer_up()
  expect dials(tab) == ["20", "-1°", "70%"]
}

// The dials after a key or a turn of the wheel, which may come in the middle of a pull.
fn dials_after(input: Str, is_pulling: Bool) -> List<Text> {
  tab = open_game()
  if is_pulling { pull_back(tab) }
  if input == "wheel" { tab.scroll_by(css("canvas"), 0, -100) } else { tab.press(input) }
  tab.press("escape")

  // The next tab would open with these dials.
  tab.store(:local, "round", none)
  dials(tab)
}

test "a pull that's given up leaves no trace, whatever else was done during it" {
  set_time_limit(120s)
  inputs = keys.commands.filter(command => command.id != :flick).map(command => "{command.keys}")
    + ["wheel"]
  input = inputs[each(0..inputs.size)]
  expect (input, dials_after(input, true)) == (input, dials_after(input, false))
}
