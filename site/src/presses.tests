// Presses that come late, or twice, and so land on something that the player didn't mean.
import test_tabs { BrowserTab, css, wait }
import ./helpers { attempts, line_up, table_for_two, wait_for_rest }
import ./rules/shot { Shot }

with test_tabs

const fill_a = Shot { size: 17, angle: -23, power: 70 }

test "a press on Hurry that outlasts the shot flicks nothing, and the next press flicks" {
  set_time_limit(120s)
  is_finger = each(false, true)
  tab = table_for_two()
  line_up(tab, fill_a)
  tab.click("Flick")
  wait(1s)
  if is_finger {
    tab.finger_down("Hurry", 20, 20)
  } else {
    tab.point_at("Hurry", 20, 20)
    tab.pointer_down()
  }

  wait_for_rest(tab)
  if is_finger { tab.finger_up() } else { tab.pointer_up() }
  expect attempts(tab) == ["1. Size 17 arrived in A as 12. Dough!"]

  line_up(tab, Shot { size: 37, angle: -25, power: 70 })
  if is_finger { tab.tap("Flick") } else { tab.click("Flick") }
  wait_for_rest(tab)
  wait(1s)
  expect attempts(tab)[1..] == ["2. Size 37 arrived in B as 30. Dough!"]
  expect tab.count(css(".verdict .earned")) == 3
}
