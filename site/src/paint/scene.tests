import test_tabs { BrowserTab, wait }
import ../helpers {
  choose_dish, color_on_griddle, looks_like, number_at, open_dish, open_game, play,
  point_on_griddle,
}
import ../rules/mains { full_breakfast }
import ../rules/menu
import ../rules/shot { angle_of }
import ../rules/starters { crinkle_cut, first_flick }
import ../rules/track { foresee }
import ./heat_map { Color }

with test_tabs

fn is_water(tab: BrowserTab, x: F64, y: F64) -> Bool {
  color = color_on_griddle(tab, x, y)
  color.blue > 200 and color.red < 180
}

test "a drop is drawn where it rests, at the size of its water" {
  tab = open_game()

  // Drops of 8 and 40 have radiuses of 10.4 and 19.4.
  tab.type("Size", "8")
  wait(200ms)
  expect not is_water(tab, 150, 415)
  tab.type("Size", "40")
  wait(200ms)
  expect is_water(tab, 150, 415)

  // At 140 units a second, less 45 and a quarter of its speed each second, a drop goes 145 units.
  expect not is_water(tab, 295, 414)
  play(tab, Shot { size: 40, angle: 0, power: 20 })
  wait(1500ms)
  expect is_water(tab, 295, 414)
}

test "rims, beads and the cup are drawn where they are, and the flour turns to dough" {
  tab = open_dish(full_breakfast)
  expect looks_like(color_on_griddle(tab, 300, 300), Color { red: 230, green: 225, blue: 216 })
  expect is_water(tab, 660, 520) and not is_water(tab, 660, 540)
  expect color_on_griddle(tab, 190, 490).blue > 220
  play(tab, full_breakfast.recipe[0])
  wait(2s)
  expect color_on_griddle(tab, 190, 490).blue < 200 and not is_water(tab, 660, 520)
}

// How far to the right of the dropper the dark ink of the waiting drop's number goes.
fn ink_reach(tab: BrowserTab, size: Int) -> Int {
  tab.type("Size", "{size}")
  wait(200ms)
  for x in reverse 0..10 {
    if any y in 397..404 { color_on_griddle(tab, F64(150 + x), F64(y)).red < 70 } { return x }
  }

  panic("the drop has no number")
}

test "a drop's number gains a digit between 9 and 10" {
  tab = open_game()
  expect ink_reach(tab, 9) < 5 <= ink_reach(tab, 10)
}

test "the arrowheads on ridges point the way that they push" {
  tab = open_game()
  tab.set_reduced_motion(true)
  choose_dish(tab, crinkle_cut)

  // These ridges push up the griddle, and with the motion stopped an arrowhead sits on (640, 445).
  expect color_on_griddle(tab, 639, 440).blue > 180 and color_on_griddle(tab, 641, 450).blue < 140
}

test "the last shot's track stays on a reheated griddle" {
  tab = open_game()
  shot = Shot { size: 20, angle: -5, power: 70 }
  dot = foresee(first_flick.after([]), shot, 200).footprints[25].position
  expect color_on_griddle(tab, dot.x, dot.y).blue < 60
  play(tab, shot)
  tab.click("Reheat")
  wait(200ms)
  expect color_on_griddle(tab, dot.x, dot.y).blue > 100
}

test "no aid to aiming changes the number on a bead or a parked drop, on any dish" {
  set_time_limit(120s)
  aid = each("the chef's line", "the guide", "the band")
  tab = open_game()
  tab.set_reduced_motion(true)
  for dish in menu.dishes {
    parking_shots = dish.recipe[..dish.par() - 1]
    for drop in dish.after(parking_shots).drops {
      choose_dish(tab, dish)
      for shot in parking_shots { play(tab, shot) }
      tab.type("Aim", "180")
      wait(200ms)
      (x, y) = (drop.position.x, drop.position.y)
      whole = number_at(tab, x, y)
      if aid == "the chef's line" {
        tab.click("Ask the chef")
      } else if aid == "the guide" {
        tab.type("Aim", "{angle_of(drop.position - dish.pan.dropper)}")
        tab.type("Power", "100")
      } else {
        point_on_griddle(tab, x - 40.0, y)
        tab.pointer_down()
        point_on_griddle(tab, x + 40.0, y)
      }

      wait(200ms)
      expect number_at(tab, x, y) == whole
      if aid == "the band" {
        tab.press("escape")
        tab.pointer_up()
      }
    }
  }
}
