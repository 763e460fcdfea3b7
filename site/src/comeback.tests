// Coming back to the page, by a reload or in another tab.
import test_tabs { BrowserTab, becomes_true, css, role, wait }
import ./helpers {
  attempts, choose_dish, color_on_griddle, dials, dish_in, line_up, open_dish, open_game, play,
  pull_back, reading, reload, rows, stars_on_card, tally, wait_for_rest,
}
import ./paint/heat_map { Color }
import ./rules/banquets { table_for_two }
import ./rules/mains { second_helping }
import ./rules/samples { fill_a, fill_b, first_flick_won, kept_text, miss, odd_dials, perfect_shot }
import ./rules/shot { Shot }
import ./rules/starters { bank_shot }

with test_tabs

const a_is_made: List<Text> = ["A | 10–14 | 12 | 12 | 17, -23°, 70%", "B | 29–31 | 30 | open |"]

test "a banquet comes back with its made cup, and can be finished for three stars" {
  set_time_limit(120s)
  tab = open_dish(table_for_two)
  play(tab, fill_a)
  reload(tab)
  expect dish_in(tab) == "Table for Two" and rows(tab) == a_is_made
  expect attempts(tab) == ["1. Size 17 arrived in A as 12. Dough!"]
  expect dials(tab) == ["17", "-23°", "70%"]
  expect reading(tab) == "316°C under the dropper: water glides"
  play(tab, fill_b)
  expect attempts(tab)[1] == "2. Size 37 arrived in B as 30. Dough!" and stars_on_card(tab) == 3
}

test "reloads add no flicks or wear, and the flicks before them count toward par" {
  set_time_limit(120s)
  tab = open_dish(table_for_two)
  play(tab, Shot { size: 37, angle: -26, power: 70 })
  reload(tab)
  play(tab, fill_a)
  reload(tab)
  reload(tab)
  expect attempts(tab)
    == ["1. Size 37 arrived in B as 30. Dough!", "2. Size 17 arrived in A as 7. Too dry!"]
  expect reading(tab) == "303°C under the dropper: water glides"
  play(tab, Shot { size: 27, angle: -23, power: 100 })
  expect attempts(tab)[2] == "3. Size 27 arrived in A as 12. Dough!" and stars_on_card(tab) == 2
  expect tab.texts(css(".star-card li"))[1] == "Missed: Take no more than 2 flicks"
}

test "a shot from before Reheat comes back, and so do dials that weren't flicked" {
  set_time_limit(120s)
  tab = open_dish(table_for_two)
  play(tab, fill_a)
  tab.click("Reheat")
  line_up(tab, odd_dials)
  reload(tab)
  expect rows(tab) == ["A | 10–14 | 12 | open | 17, -23°, 70%", "B | 29–31 | 30 | open |"]
  expect attempts(tab) == ["No flicks yet."] and dials(tab) == ["30", "45°", "20%"]
  expect reading(tab) == "325°C under the dropper: water glides"
}

test "a special comes back, without the chef's advice, the probe or a dialog" {
  set_time_limit(120s)
  tab = open_game()
  tab.click("Menu")
  tab.click("Chef's special")
  play(tab, Shot { size: 8, angle: 180, power: 100 })
  on_show = [".ticket", ".reading"].map(part => tab.texts(css(part)))
  expect dish_in(tab).starts_with("Special No. ") and attempts(tab)[0].starts_with("1. Size 8")
  tab.click("Ask the chef")
  advice = tab.texts(css(".chef p"))
  tab.press("i")
  expect advice.size == 1 and reading(tab).contains("probe")
  tab.click("How to play")
  expect tab.is_visible(css("dialog"))

  reload(tab)
  expect [".ticket", ".reading"].map(part => tab.texts(css(part))) == on_show
  expect not tab.is_visible(css(".chef p")) and not tab.is_visible(css("dialog"))
  tab.click("Ask the chef")
  expect tab.texts(css(".chef p")) == advice
}

test "a kept special is the same dish that its number has always given" {
  tab = open_game(round: kept_text("Special No. 7"))
  expect dish_in(tab) == "Special No. 7" and tab.texts(css(".heading")) == ["Off the menu · Par 1"]
  expect tab.count(css(".ticket .stars")) == 0
  expect tab.texts(css(".order")) == ["The flour needs 24 to 28 units, ideally 26."]
  tab.click("Ask the chef")
  expect tab.has_text(css(".chef p"), "I'd aim 22° at 85%. The size")
  play(tab, Shot { size: 32, angle: 22, power: 85 })
  expect attempts(tab) == ["1. Size 32 arrived as 26. Dough!"]
}

test "fourteen flicks that gather into one drop and wear out the metal come back as they were" {
  set_time_limit(120s)
  tab = open_dish(second_helping)
  for _ in 0..14 { play(tab, Shot { size: 40, angle: 170, power: 30 }) }
  for visit in 0..2 {
    if visit == 1 { reload(tab) }
    expect attempts(tab) == [
      "12. Size 40 came to rest as 468.",
      "13. Size 40 came to rest as 505.",
      "14. Size 40 boiled away.",
    ]
    expect reading(tab) == "120°C under the dropper: water sizzles"
  }
}

test "a round that was won comes back with its card, until the next dish replaces it" {
  set_time_limit(120s)
  tab = open_game()
  play(tab, perfect_shot)
  expect stars_on_card(tab) == 3
  reload(tab)
  expect stars_on_card(tab) == 3 and tally(tab) == "3 / 48"
  tab.click("Next dish")
  reload(tab)
  expect dish_in(tab) == "Cold Snap" and attempts(tab) == ["No flicks yet."]
}

test "with no round kept, or one that makes no sense, the first starless dish opens" {
  set_time_limit(120s)
  kept_round: Text? = each(
    none,
    some("nonsense"),
    some(kept_text("Toad in the Hole", flicks: [miss])),
    some(kept_text("Bank Shot", flicks: [miss]).replace(`"size":10`, `"size":99`)),
  )
  tab = open_game(stars: first_flick_won, round: kept_round)
  expect dish_in(tab) == "Cold Snap" and tally(tab) == "3 / 48"
  expect attempts(tab) == ["No flicks yet."] and dials(tab) == ["20", "0°", "70%"]
  play(tab, miss)
  reload(tab)
  expect dish_in(tab) == "Cold Snap" and attempts(tab) == ["1. Size 10 boiled away."]
}

test "the same text does come back with a real dish and size" {
  tab = open_game(stars: first_flick_won, round: kept_text("Bank Shot", flicks: [miss]))
  expect dish_in(tab) == "Bank Shot" and dials(tab) == ["30", "45°", "20%"]
  expect attempts(tab) == ["1. Size 10 boiled away."]
}

test "each tab plays its own round, and the one that was last played in is kept" {
  set_time_limit(120s)
  first = open_dish(table_for_two)
  play(first, fill_a)
  second = open_game()
  expect dish_in(second) == "Table for Two" and rows(second) == a_is_made
  choose_dish(second, bank_shot)
  expect dish_in(first) == "Table for Two" and rows(first) == a_is_made
  expect dials(first) == ["17", "-23°", "70%"]
  expect dish_in(open_game()) == "Bank Shot"
}

test "a round of thousands of flicks comes back whole" {
  set_time_limit(120s)
  flicks = List.filled(2001, miss)
  tab = open_game(stars: first_flick_won, round: kept_text("Bank Shot", flicks: flicks))
  expect becomes_true(5s, () => dish_in(tab) == "Bank Shot")
  expect attempts(tab)[2] == "2001. Size 10 boiled away." and dials(tab) == ["30", "45°", "20%"]
}

test "the page can be played while a very long round is on its way back, which then stays away" {
  set_time_limit(120s)

  // The larger is about as many as a browser has room for.
  flicks = List.filled(each(10_000, 140_000), miss)
  tab = open_game(stars: first_flick_won, round: kept_text("Bank Shot", flicks: flicks))
  expect dish_in(tab) == "Cold Snap"
  tab.press("w")
  wait(3s)
  expect dish_in(tab) == "Cold Snap" and dials(tab) == ["21", "0°", "70%"]
  play(tab, miss)
  reload(tab)
  expect dish_in(tab) == "Cold Snap" and attempts(tab) == ["1. Size 10 boiled away."]
}

// The dish's whole picture, at a few dozen places and at each cup and resting drop.
fn picture_of(tab: BrowserTab, shots: [Shot]) -> List<Color> {
  griddle = table_for_two.after(shots)
  expect not griddle.is_open(0) and griddle.drops.size == 1
  marked = griddle.pan.cups.map(cup => cup.position) + [griddle.drops[0].position]
  marked.map(place => color_on_griddle(tab, place.x, place.y)) + List.filled_by(30, step => {
    along = griddle.pan.dropper + (marked[0] - griddle.pan.dropper) * (F64(step) / 30.0)
    color_on_griddle(tab, along.x, along.y + 6.0)
  })
}

test "the canvas comes back as it was, with its worn metal, its resting drop and its lifted cup" {
  set_time_limit(120s)
  tab = open_dish(table_for_two)
  tab.set_reduced_motion(true)
  shots = [fill_a, Shot { size: 30, angle: 110, power: 10 }]
  wait(200ms)
  fresh = picture_of(tab, shots)
  for shot in shots { play(tab, shot) }
  before = picture_of(tab, shots)
  expect before[0] != fresh[0] and before[2] != fresh[2] and before[3..] != fresh[3..]
  reload(tab)
  expect picture_of(tab, shots) == before
}

test "a shot that was under way comes back played out, and if it won, its stars are saved" {
  set_time_limit(120s)
  (size, result, stars) = each((20, "14. Dough!", 3), (40, "34. Too wet!", 0))
  tab = open_game()
  line_up(tab, Shot { size, angle: -16, power: 70 })
  tab.click("Flick")
  wait(300ms)
  expect attempts(tab) == ["1. Size {size} is under way…"]
  reload(tab)
  expect attempts(tab) == ["1. Size {size} arrived as {result}"] and stars_on_card(tab) == stars
  choose_dish(tab, bank_shot)
  reload(tab)
  expect tally(tab) == "{stars} / 48"
}

test "whatever the player does to the round or the dials makes that tab's round the kept one" {
  set_time_limit(180s)
  tab = open_dish(table_for_two)
  play(tab, fill_a)
  tab.click("Reheat")
  other = kept_text("Bank Shot", flicks: [miss])
  for move in ["Reheat", "size", "left", "up", "wheel", "row", "pull", "Hurry"] {
    tab.store(:local, "round", other)
    match move {
      "size" => tab.type("Size", "25")
      "left" | "up" => tab.press_in("Mute", move)
      "wheel" => tab.scroll_by(css("canvas"), 0, -100)
      "row" => tab.click("Set the dials for A to 17, -23°, 70%")
      "pull" => {
        pull_back(tab)
        tab.pointer_up()
      }
      else => tab.click(move)
    }

    replay = kept.read(tab.stored(:local, "round") else "") else panic("{move} kept no round")
    shot = replay.dials
    expect (move, replay.round.dish.name, dials(tab))
      == (move, "Table for Two", ["{shot.size}", "{shot.angle}°", "{shot.power}%"])
  }
}

test "opening a tab, looking round it, or a shot's ending there doesn't replace the kept round" {
  set_time_limit(120s)
  first = open_game()
  second = open_game()
  expect first.stored(:local, "round") is none
  line_up(first, perfect_shot)
  first.click("Flick")
  first.hide()
  choose_dish(second, bank_shot)
  latest = second.stored(:local, "round")
  first.show()
  wait_for_rest(first)
  expect stars_on_card(first) == 3 and first.stored(:local, "round") == latest

  // This stands for play in a tab that the others haven't seen.
  other = kept_text("Cold Snap", flicks: [miss])
  second.store(:local, "round", other)
  for button in ["Ask the chef", "Mute", "Menu", "Close"] { second.click(button) }
  second.press("i")
  pull_back(second)
  second.press("escape")
  second.pointer_up()
  expect dish_in(second) == "Bank Shot"
  reload(second)
  first.close()
  expect dish_in(second) == "Cold Snap" and second.stored(:local, "round") == other
}

test "a browser that refuses to keep anything can be played in, and has its earlier round" {
  set_time_limit(120s)
  tab = open_dish(table_for_two)
  tab.set_storage_full(true)
  play(tab, fill_a)
  expect rows(tab) == a_is_made and not tab.is_visible(role(:alert))
  reload(tab)
  expect dish_in(tab) == "Table for Two" and attempts(tab) == ["No flicks yet."]
  tab.set_storage_full(false)
  play(tab, fill_a)
  reload(tab)
  expect rows(tab) == a_is_made
}

test "the help says what's kept" {
  tab = open_game()
  tab.click("How to play")
  expect tab.has_text(css(".help"), "Your round is kept in this browser, with your stars.")
}
