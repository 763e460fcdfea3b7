// What's saved, and coming back after a force quit, which puts the browser's texts back to how they
// once were. test/force_quit.mjs kills a real browser.
import random
import test_tabs { BrowserTab, open_blank_tab, wait }
import ./helpers { attempts, choose_dish, dials, dish_in, line_up, open_game, play, reload, tally }
import ./rules/dish { Dish }
import ./rules/menu
import ./rules/samples { first_flick_won, kept_text, miss, perfect_shot }
import ./rules/starters { cold_snap }

with test_tabs

type Texts = Map<Text, Text?>

fn texts_in(tab: BrowserTab) -> Texts {
  Map.of(tab.stored_keys(:local), key => (key, tab.stored(:local, key)))
}

// In this time, whatever a force quit took has come back.
const recovery = 1500ms

// Gives the page in the browser that has been started again.
fn force_quit(tab: BrowserTab, on_disk: Texts, pause: Duration = recovery) -> BrowserTab {
  wait(2s)
  tab.close()
  blank = open_blank_tab()
  for key in blank.stored_keys(:local) { blank.store(:local, key, none) }
  for key, text in on_disk { blank.store(:local, key, text) }
  blank.close()
  open_game(pause: pause)
}

type Move = cook | choose | miss | dial | reheat | mute | reload

fn cook(tab: BrowserTab, dish: Dish) {
  choose_dish(tab, dish)
  for shot in dish.recipe { play(tab, shot) }
}

// The number is drawn at random, and picks a dish or a size.
fn make(tab: BrowserTab, move: Move, number: Int) {
  match move {
    :cook => cook(tab, menu.dishes[number])
    :choose => choose_dish(tab, menu.dishes[number])
    :miss => {
      tab.click("Reheat")
      play(tab, Shot { size: 8 + number, angle: 180, power: 60 })
    }
    :dial => tab.type("Size", "{21 + number}")
    :reheat => tab.click("Reheat")
    :mute => tab.click("Mute")
    :reload => reload(tab, pause: recovery)
  }
}

// This compares the whole page, so it covers whatever else comes to be kept.
test "after any moves, a force quit leaves the page as a reload would" {
  set_time_limit(120s)
  last = Move.all[each(0..7)]
  var rng = random.new(Int(last))
  moves = List.filled_by(4, _ => Move.all[rng.below(7)]) + [last]
  first_lost = rng.below(4)
  tab = open_game()
  var on_disk = Texts()
  for index, move in moves {
    if index == first_lost { on_disk = texts_in(tab) }
    make(tab, move, rng.below(16))
  }

  reload(tab, pause: recovery)
  after_reload = tab.screen()
  expect force_quit(tab, on_disk).screen() == after_reload
}

// A backup's file, which is written out here apart from `Backup`.
fn backup_text(text: Str, stamp: Str = "5") -> Text {
  "\{\"stamp\":{stamp},\"text\":\"{text.replace(`"`, `\"`)}\"}"
}

// What's saved once First Flick has been won, the size turned up and the sound muted, by its key.
const saved_texts: List<(Text, Text)> = [
  ("muted", "true"),
  (
    "round",
    `{"dish":"First Flick","flicks":[{"size":20,"angle":-16,"power":70}],`
      + `"fillers":[{"size":20,"angle":-16,"power":70}],`
      + `"dials":{"size":21,"angle":-16,"power":70}}`,
  ),
  ("scorebook", first_flick_won),
]

test "the stars, the round and muting are each saved as a text, and as a file that holds it" {
  tab = open_game()
  play(tab, perfect_shot)
  tab.type("Size", "21")
  tab.click("Mute")
  wait(2s)
  expect tab.stored_keys(:local).sorted()
    == ["muted", "muted.backup", "round", "round.backup", "scorebook"]
  for (key, text) in saved_texts {
    expect tab.stored(:local, key) == text
    stamp = tab.stored(:local, "{key}.backup") else "0"
    expect tab.stored_file(key)?.text() == backup_text(text, stamp: stamp)
  }
}

// The stars' file has a stamp here, as earlier versions gave it.
test "all three come back from those files alone" {
  var tab = open_game()
  wait(1s)
  for (key, text) in saved_texts {
    // The round can't be what brings back these stars.
    backed_up = if key == "scorebook" { `{"best":{"Cold Snap":2}}` } else { text }
    tab.store_file(key, backup_text(backed_up, stamp: "1799500000000").bytes)
  }

  tab = force_quit(tab, Texts())
  expect attempts(tab) == ["1. Size 20 arrived as 14. Dough!"] and tally(tab) == "5 / 48"
  expect tab.attribute("Mute", "aria-pressed") == "true"
}

test "the stars and round of the version that had no backups carry over, and are backed up" {
  set_time_limit(120s)
  var tab = open_game(
    stars: `{"best":{"First Flick":3,"Cold Snap":3}}`,
    round: `{"dish":"Harvest Feast","flicks":[{"size":12,"angle":-18,"power":45},`
      + `{"size":24,"angle":-20,"power":80},{"size":36,"angle":-16,"power":100}],`
      + `"fillers":[{"size":12,"angle":-18,"power":45},{"size":24,"angle":-20,"power":80},`
      + `{"size":36,"angle":-16,"power":100},null],"dials":{"size":36,"angle":-16,"power":100}}`,
    pause: recovery,
  )
  for visit in 0..3 {
    if visit == 1 { reload(tab, pause: recovery) }
    if visit == 2 { tab = force_quit(tab, Texts()) }
    expect dish_in(tab) == "Harvest Feast" and tally(tab) == "6 / 48"
    expect attempts(tab) == [
      "1. Size 12 arrived in A as 6. Dough!",
      "2. Size 24 arrived in B as 13. Dough!",
      "3. Size 36 arrived in C as 21. Dough!",
    ]
  }
}

test "a lost round that's on its way back gives way to one that's played in, but lost stars don't" {
  set_time_limit(120s)
  var tab = open_game()
  long_round = kept_text("Bank Shot", flicks: List.filled(10_000, miss))
  tab.store_file("round", backup_text(long_round).bytes)
  tab.store_file("scorebook", backup_text(first_flick_won).bytes)
  tab = force_quit(tab, Texts(), pause: 0ms)
  tab.press("w")
  wait(4s)
  for visit in 0..2 {
    expect dish_in(tab) == "First Flick" and dials(tab) == ["21", "0°", "70%"]
    expect tally(tab) == "3 / 48"
    tab = force_quit(tab, Texts())
  }
}

// The page opens on the older round, and saves its stars before it has seen the backup.
test "stars that are saved as the page opens are added to those that were lost" {
  set_time_limit(120s)
  var tab = open_game()
  line_up(tab, perfect_shot)
  tab.click("Flick")
  in_mid_shot = texts_in(tab)
  wait(5s)
  cook(tab, cold_snap)
  for _ in 0..2 {
    tab = force_quit(tab, in_mid_shot)
    expect dish_in(tab) == "Cold Snap" and tally(tab) == "6 / 48"
  }
}

test "two tabs that play at once keep their rounds, and a force quit keeps the stars of both" {
  set_time_limit(120s)
  (first, second) = (open_game(), open_game())
  idle = open_game()
  choose_dish(second, cold_snap)
  line_up(first, perfect_shot)
  line_up(second, cold_snap.recipe[0])
  first.click("Flick")
  second.click("Flick")
  wait(6s)
  expect [first, second, idle].map(dish_in) == ["First Flick", "Cold Snap", "First Flick"]
  expect attempts(idle) == ["No flicks yet."]
  for tab in [second, idle] { tab.close() }
  next = force_quit(first, Texts())
  expect dish_in(next) == "Cold Snap" and tally(next) == "6 / 48"
}

test "a backup that's damaged or out of date changes nothing, and is renewed" {
  set_time_limit(120s)
  var tab = open_game()
  cook(tab, cold_snap)
  wait(1s)
  contents: List<u8> = each(
    concat(["nonsense"]),
    [0xff, 0xfe],
    concat([backup_text("nonsense")]),
    concat([backup_text(kept_text("Bank Shot", flicks: [miss]))]),
  )
  for key in ["round", "scorebook"] { tab.store_file(key, contents) }
  reload(tab, pause: recovery)
  for visit in 0..2 {
    if visit == 1 { tab = force_quit(tab, Texts()) }
    expect dish_in(tab) == "Cold Snap" and attempts(tab).size == 1 and tally(tab) == "3 / 48"
  }
}
