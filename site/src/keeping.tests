// Coming back to the page, by a reload or in another tab.
import test_tabs { BrowserTab, becomes_true, css, open_blank_tab, wait }
import ./helpers { attempts, choose_dish, dials, line_up, open_game, play, rows, table_for_two }

with test_tabs

const fill_a = Shot { size: 17, angle: -23, power: 70 }
const a_is_made: List<Text> = ["A | 10–14 | 12 | 12 | 17, -23°, 70%", "B | 29–31 | 30 | open |"]

fn reload(tab: BrowserTab) {
  tab.reload()
  tab.set_frame_rate(10)
  wait(200ms)
}

fn dish_in(tab: BrowserTab) -> Text { tab.texts(css(".ticket h2"))[0] }
fn reading(tab: BrowserTab) -> Text { tab.texts(css(".reading"))[0] }
fn tally(tab: BrowserTab) -> Text { tab.texts(css(".tally"))[0] }

fn stars_on_card(tab: BrowserTab) -> Int {
  wait(1s)
  tab.count(css(".verdict .earned"))
}

test "case 1: a banquet comes back with its made cup, and can be finished for three stars" {
  set_time_limit(120s)
  tab = table_for_two()
  play(tab, fill_a)
  reload(tab)
  expect dish_in(tab) == "Table for Two" and rows(tab) == a_is_made
  expect attempts(tab) == ["1. Size 17 arrived in A as 12. Dough!"]
  expect dials(tab) == ["17", "-23°", "70%"]
  expect reading(tab) == "316°C under the dropper: water glides"
  play(tab, Shot { size: 37, angle: -25, power: 70 })
  expect attempts(tab)[1] == "2. Size 37 arrived in B as 30. Dough!" and stars_on_card(tab) == 3
}

test "case 2: reloads add no flicks or wear, and the flicks before them count toward par" {
  set_time_limit(120s)
  tab = table_for_two()
  play(tab, Shot { size: 37, angle: -26, power: 70 })
  reload(tab)
  play(tab, fill_a)
  reload(tab)
  reload(tab)
  expect attempts(tab)
    == ["1. Size 37 arrived in B as 30. Dough!", "2. Size 17 arrived in A as 7. Too dry!"]
  expect reading(tab) == "303°C under the dropper: water glides"
  play(tab, Shot { size: 27, angle: -23, power: 100 })
  expect attempts(tab)[2] == "3. Size 27 arrived in A as 12. Dough!" and stars_on_card(tab) == 2
  expect tab.texts(css(".verdict li"))[1] == "Missed: Take no more than 2 flicks"
}

test "case 3: a shot from before Reheat comes back, and so do dials that weren't flicked" {
  set_time_limit(120s)
  tab = table_for_two()
  play(tab, fill_a)
  tab.click("Reheat")
  line_up(tab, Shot { size: 30, angle: 45, power: 20 })
  reload(tab)
  expect rows(tab) == ["A | 10–14 | 12 | open | 17, -23°, 70%", "B | 29–31 | 30 | open |"]
  expect attempts(tab) == ["No flicks yet."] and dials(tab) == ["30", "45°", "20%"]
  expect reading(tab) == "325°C under the dropper: water glides"
}

test "case 4: a special comes back, without the chef's advice, the probe or a dialog" {
  set_time_limit(120s)
  tab = open_game()
  tab.click("Menu")
  tab.click("Chef's special")
  play(tab, Shot { size: 8, angle: 180, power: 100 })
  on_show = [".ticket", ".reading"].map(part => tab.texts(css(part)))
  expect dish_in(tab).starts_with("Special No. ") and attempts(tab)[0].starts_with("1. Size 8")
  tab.click("Ask the chef")
  advice = tab.texts(css(".chef p"))
  tab.press("i")
  expect advice.size == 1 and reading(tab).contains("probe")
  tab.click("How to play")
  expect tab.is_visible(css("dialog"))

  reload(tab)
  expect [".ticket", ".reading"].map(part => tab.texts(css(part))) == on_show
  expect not tab.is_visible(css(".chef p")) and not tab.is_visible(css("dialog"))
  tab.click("Ask the chef")
  expect tab.texts(css(".chef p")) == advice
}

test "case 5: a round that was won comes back with its card, until the next dish replaces it" {
  set_time_limit(120s)
  tab = open_game()
  play(tab, Shot { size: 20, angle: -16, power: 70 })
  expect stars_on_card(tab) == 3
  reload(tab)
  expect stars_on_card(tab) == 3 and tally(tab) == "3 / 48"
  tab.click("Next dish")
  reload(tab)
  expect dish_in(tab) == "Cold Snap" and attempts(tab) == ["No flicks yet."]
}

fn kept_text(dish: Str, size: Int, flicks: Int = 1) -> Text {
  shots = List.filled(flicks, "\{\"size\":{size},\"angle\":90,\"power\":60}").join(",")
  "\{\"dish\":\"{dish}\",\"flicks\":[{shots}],"
    + `"fillers":[null],"dials":{"size":30,"angle":45,"power":20}}`
}

fn open_with(round: Str?) -> BrowserTab {
  tab = open_blank_tab()
  tab.store(:local, "scorebook", `{"best":{"First Flick":3}}`)
  tab.store(:local, "round", round)
  tab.visit("/")
  tab.set_frame_rate(10)
  wait(200ms)
  tab
}

test "case 6: with no round kept, or one that makes no sense, the first starless dish opens" {
  set_time_limit(120s)
  kept_round: Text? = each(
    none,
    some("nonsense"),
    some(kept_text("Toad in the Hole", 10)),
    some(kept_text("Bank Shot", 99)),
  )
  tab = open_with(kept_round)
  expect dish_in(tab) == "Cold Snap" and tally(tab) == "3 / 48"
  expect attempts(tab) == ["No flicks yet."] and dials(tab) == ["20", "0°", "70%"]
  play(tab, Shot { size: 10, angle: 90, power: 60 })
  reload(tab)
  expect dish_in(tab) == "Cold Snap" and attempts(tab) == ["1. Size 10 boiled away."]
}

test "the same text does come back with a real dish and size" {
  tab = open_with(kept_text("Bank Shot", 10))
  expect dish_in(tab) == "Bank Shot" and dials(tab) == ["30", "45°", "20%"]
  expect attempts(tab) == ["1. Size 10 boiled away."]
}

test "case 7: each tab plays its own round, and the one that was last played in is kept" {
  set_time_limit(120s)
  first = table_for_two()
  play(first, fill_a)
  second = open_game()
  expect dish_in(second) == "Table for Two" and rows(second) == a_is_made
  choose_dish(second, 3)
  expect dish_in(first) == "Table for Two" and rows(first) == a_is_made
  expect dials(first) == ["17", "-23°", "70%"]
  expect dish_in(open_game()) == "Bank Shot"
}

test "a round of thousands of flicks comes back whole" {
  set_time_limit(120s)
  tab = open_with(kept_text("Bank Shot", 10, flicks: 2001))
  expect becomes_true(5s, () => dish_in(tab) == "Bank Shot")
  expect attempts(tab)[2] == "2001. Size 10 boiled away." and dials(tab) == ["30", "45°", "20%"]
}

test "the page can be played while a very long round is on its way back, which then stays away" {
  set_time_limit(120s)

  // The larger is about as many as a browser has room for.
  tab = open_with(kept_text("Bank Shot", 10, flicks: each(10_000, 140_000)))
  expect dish_in(tab) == "Cold Snap"
  tab.press("w")
  wait(3s)
  expect dish_in(tab) == "Cold Snap" and dials(tab) == ["21", "0°", "70%"]
  play(tab, Shot { size: 10, angle: 90, power: 60 })
  reload(tab)
  expect dish_in(tab) == "Cold Snap" and attempts(tab) == ["1. Size 10 boiled away."]
}
