// Coming back after a force quit, which puts the browser's texts back to how they once were.
// test/force_quit.mjs kills a real browser.
import random
import test_tabs { BrowserTab, css, open_blank_tab, wait }
import ./helpers { attempts, choose_dish, dials, dish_in, line_up, open_game, play }
import ./rules/menu
import ./rules/shot { Shot }

with test_tabs

type Texts = Map<Text, Text?>

fn texts_in(tab: BrowserTab) -> Texts {
  Map.of(tab.stored_keys(:local), key => (key, tab.stored(:local, key)))
}

// Gives a blank tab in the browser that has been started again.
fn force_quit(tab: BrowserTab, on_disk: Texts) -> BrowserTab {
  wait(2s)
  tab.close()
  next = open_blank_tab()
  for key in next.stored_keys(:local) { next.store(:local, key, none) }
  for key, text in on_disk { next.store(:local, key, text) }
  next
}

fn come_back(tab: BrowserTab) {
  tab.visit("/")
  tab.set_frame_rate(10)
  wait(1500ms)
}

type Move = cook | choose | miss | dial | reheat | mute | reload

fn make(tab: BrowserTab, move: Move, number: Int) {
  match move {
    :cook => {
      choose_dish(tab, number + 1)
      for shot in menu.dishes[number].recipe { play(tab, shot) }
    }
    :choose => choose_dish(tab, number + 1)
    :miss => {
      tab.click("Reheat")
      play(tab, Shot { size: 8 + number, angle: 180, power: 60 })
    }
    :dial => tab.type("Size", "{21 + number}")
    :reheat => tab.click("Reheat")
    :mute => tab.click("Mute")
    :reload => come_back(tab)
  }
}

// This compares the whole page, so it covers whatever else comes to be kept.
test "after any moves, a force quit leaves the page as a reload would" {
  set_time_limit(120s)
  last = Move.all[each(0..7)]
  var rng = random.new(Int(last))
  moves = List.filled_by(4, _ => Move.all[rng.below(7)]) + [last]
  first_lost = rng.below(4)
  tab = open_game()
  var on_disk = Texts()
  for index, move in moves {
    if index == first_lost { on_disk = texts_in(tab) }
    make(tab, move, rng.below(16))
  }

  come_back(tab)
  after_reload = tab.screen()
  next = force_quit(tab, on_disk)
  come_back(next)
  expect next.screen() == after_reload
}

const first_flick_won = `{"best":{"First Flick":3}}`

fn tally(tab: BrowserTab) -> Text { tab.texts(css(".tally"))[0] }

fn backup_text(text: Str) -> Text { json.encode(Backup { stamp: 5, text }) }

fn round_on(dish: Str, flicks: Int) -> Text {
  shot = `{"size":10,"angle":90,"power":60}`
  "\{\"dish\":\"{dish}\",\"flicks\":[{List.filled(flicks, shot).join(",")}],"
    + "\"fillers\":[null],\"dials\":{shot}}"
}

test "the stars and round of the version that had no backups carry over, and are backed up" {
  set_time_limit(120s)
  var tab = open_blank_tab()
  tab.store(:local, "scorebook", `{"best":{"First Flick":3,"Cold Snap":3}}`)
  tab.store(
    :local,
    "round",
    `{"dish":"Harvest Feast","flicks":[{"size":12,"angle":-18,"power":45},`
      + `{"size":24,"angle":-20,"power":80},{"size":36,"angle":-16,"power":100}],`
      + `"fillers":[{"size":12,"angle":-18,"power":45},{"size":24,"angle":-20,"power":80},`
      + `{"size":36,"angle":-16,"power":100},null],"dials":{"size":36,"angle":-16,"power":100}}`,
  )
  for visit in 0..3 {
    if visit == 2 { tab = force_quit(tab, Texts()) }
    come_back(tab)
    expect dish_in(tab) == "Harvest Feast" and tally(tab) == "6 / 48"
    expect attempts(tab) == [
      "1. Size 12 arrived in A as 6. Dough!",
      "2. Size 24 arrived in B as 13. Dough!",
      "3. Size 36 arrived in C as 21. Dough!",
    ]
  }
}

test "a lost round that's on its way back gives way to one that's played in, but lost stars don't" {
  set_time_limit(120s)
  var tab = open_game()
  tab.store_file("round", backup_text(round_on("Bank Shot", 10_000)).bytes)
  tab.store_file("scorebook", backup_text(first_flick_won).bytes)
  tab = force_quit(tab, Texts())
  tab.visit("/")
  tab.set_frame_rate(10)
  tab.press("w")
  wait(4s)
  for visit in 0..2 {
    expect dish_in(tab) == "First Flick" and dials(tab) == ["21", "0°", "70%"]
    expect tally(tab) == "3 / 48"
    tab = force_quit(tab, Texts())
    come_back(tab)
  }
}

// The page opens on the older round, and saves its stars before it has seen the backup.
test "stars that are saved as the page opens are added to those that were lost" {
  set_time_limit(120s)
  var tab = open_game()
  line_up(tab, menu.dishes[0].recipe[0])
  tab.click("Flick")
  in_mid_shot = texts_in(tab)
  wait(5s)
  make(tab, :cook, 1)
  for _ in 0..2 {
    tab = force_quit(tab, in_mid_shot)
    come_back(tab)
    expect dish_in(tab) == "Cold Snap" and tally(tab) == "6 / 48"
  }
}

test "two tabs that play at once keep their rounds, and a force quit keeps the stars of both" {
  set_time_limit(120s)
  (first, second) = (open_game(), open_game())
  idle = open_game()
  choose_dish(second, 2)
  line_up(first, menu.dishes[0].recipe[0])
  line_up(second, menu.dishes[1].recipe[0])
  first.click("Flick")
  second.click("Flick")
  wait(6s)
  expect [first, second, idle].map(dish_in) == ["First Flick", "Cold Snap", "First Flick"]
  expect attempts(idle) == ["No flicks yet."]
  for tab in [second, idle] { tab.close() }
  next = force_quit(first, Texts())
  come_back(next)
  expect dish_in(next) == "Cold Snap" and tally(next) == "6 / 48"
}

test "a backup that's damaged or out of date changes nothing, and is renewed" {
  set_time_limit(120s)
  var tab = open_game()
  make(tab, :cook, 1)
  wait(1s)
  contents: List<u8> = each(
    concat(["nonsense"]),
    [0xff, 0xfe],
    concat([backup_text("nonsense")]),
    concat([backup_text(round_on("Bank Shot", 1))]),
  )
  for key in ["round", "scorebook"] { tab.store_file(key, contents) }
  for _ in 0..2 {
    come_back(tab)
    expect dish_in(tab) == "Cold Snap" and attempts(tab).size == 1 and tally(tab) == "3 / 48"
    tab = force_quit(tab, Texts())
  }
}
