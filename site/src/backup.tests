// Coming back after a force quit, which puts the browser's texts back to how they once were.
// test/force_quit.mjs kills a real browser.
import random
import test_tabs { BrowserTab, css, open_blank_tab, wait }
import ./helpers { choose_dish, dish_in, open_game, play }
import ./rules/menu
import ./rules/shot { Shot }

with test_tabs

type Texts = Map<Text, Text?>

fn texts_in(tab: BrowserTab) -> Texts {
  Map.of(tab.stored_keys(:local), key => (key, tab.stored(:local, key)))
}

// Gives a blank tab in the browser that has been started again.
fn force_quit(tab: BrowserTab, on_disk: Texts) -> BrowserTab {
  wait(2s)
  tab.close()
  next = open_blank_tab()
  for key in next.stored_keys(:local) { next.store(:local, key, none) }
  for key, text in on_disk { next.store(:local, key, text) }
  next
}

fn come_back(tab: BrowserTab) {
  tab.visit("/")
  tab.set_frame_rate(10)
  wait(1500ms)
}

type Move = cook | choose | miss | dial | reheat | mute | reload

fn make(tab: BrowserTab, move: Move, number: Int) {
  match move {
    :cook => {
      choose_dish(tab, number + 1)
      for shot in menu.dishes[number].recipe { play(tab, shot) }
    }
    :choose => choose_dish(tab, number + 1)
    :miss => {
      tab.click("Reheat")
      play(tab, Shot { size: 8 + number, angle: 180, power: 60 })
    }
    :dial => tab.type("Size", "{21 + number}")
    :reheat => tab.click("Reheat")
    :mute => tab.click("Mute")
    :reload => come_back(tab)
  }
}

// This compares the whole page, so it covers whatever else comes to be kept.
test "after any moves, a force quit leaves the page as a reload would" {
  set_time_limit(120s)
  last = Move.all[each(0..7)]
  var rng = random.new(Int(last))
  moves = List.filled_by(4, _ => Move.all[rng.below(7)]) + [last]
  first_lost = rng.below(4)
  tab = open_game()
  var on_disk = Texts()
  for index, move in moves {
    if index == first_lost { on_disk = texts_in(tab) }
    make(tab, move, rng.below(16))
  }

  come_back(tab)
  after_reload = tab.screen()
  next = force_quit(tab, on_disk)
  come_back(next)
  expect next.screen() == after_reload
}
