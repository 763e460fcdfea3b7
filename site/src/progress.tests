import test_tabs { BrowserTab, css, open_blank_tab, wait }
import ./helpers { attempts, dials, open_game, play }
import ./rules/menu
import ./rules/shot { Shot }
import ./rules/special

with test_tabs

const miss = Shot { size: 10, angle: 90, power: 60 }
const exact = Shot { size: 20, angle: -16, power: 70 }

fn tally(tab: BrowserTab) -> List<Text> { tab.texts(css(".tally")) }

test "dough earns stars, and the next dish starts afresh" {
  tab = open_game()
  play(tab, Shot { ..exact, size: 22 })
  wait(1s)
  expect tab.is_disabled("Flick") and tally(tab) == ["2 / {stars_on_offer}"]
  expect tab.texts(css(".verdict li"))
    == ["Met: Make dough", "Met: Take no more than 1 flick", "Missed: Arrive with exactly 14"]
  expect tab.count(css(".verdict .earned")) == 2
  tab.press("enter")
  expect tab.texts(css("h2")) == ["Cold Snap"] and tab.count(css(".ticket .earned")) == 0
  expect attempts(tab) == ["No flicks yet."] and dials(tab) == ["20", "0°", "70%"]
}

test "a dish keeps its best stars, and with no round kept, a reload goes on to the next" {
  set_time_limit(120s)
  tab = open_game()
  play(tab, exact)
  wait(1s)
  tab.click("Cook it again")
  expect attempts(tab) == ["No flicks yet."] and dials(tab) == ["20", "-16°", "70%"]
  play(tab, miss)
  play(tab, exact)
  wait(1s)
  expect tab.count(css(".verdict .earned")) == 2 and tab.count(css(".ticket .earned")) == 3
  tab.reload()
  wait(1s)
  expect tab.count(css(".verdict .earned")) == 2 and tab.count(css(".ticket .earned")) == 3
  tab.store(:local, "round", none)
  tab.reload()
  expect tally(tab) == ["3 / {stars_on_offer}"] and tab.texts(css("h2")) == ["Cold Snap"]
}

test "the menu shows each dish's stars, and choosing one in the middle of a shot drops that shot" {
  tab = open_game()
  tab.store(:local, "scorebook", `{"best":{"Cold Snap":1,"Bank Shot":3,"Off the Menu":2}}`)
  tab.click("Flick")
  tab.click("Menu")
  expect tally(tab) == ["4 / {stars_on_offer}"]
  for (number, stars) in [(1, 0), (2, 1), (3, 3)] {
    expect tab.count(css(".dish:nth-child({number}) .earned")) == stars
  }

  tab.click(css(".dish:nth-child(3)"))
  wait(1s)
  expect tab.texts(css("h2")) == ["Bank Shot"] and attempts(tab) == ["No flicks yet."]
}

test "case 8: a player who had all 36 stars keeps them, and goes on to Table for Two" {
  tab = open_blank_tab()
  entries = menu.dishes[..12].map(dish => "\"{dish.name}\":3")
  tab.store(:local, "scorebook", `{"best":{` + entries.join(",") + "}}")
  tab.visit("/")
  expect tally(tab) == ["36 / 48"] and tab.texts(css("h2")) == ["Table for Two"]
}

test "a scorebook that can't be read counts as empty" {
  tab = open_blank_tab()
  tab.store(:local, "scorebook", each(`{"best":{"First Flick":99}}`, `{"best":{"First Flick":3`))
  tab.visit("/")
  expect tally(tab) == ["0 / {stars_on_offer}"] and tab.texts(css("h2")) == ["First Flick"]
}

fn open_with_damaged_entry(round: Str?) -> BrowserTab {
  tab = open_blank_tab()
  tab.store(:local, "scorebook", `{"best":{"First Flick":3,"Cold Snap":9}}`)
  tab.store(:local, "round", round)
  tab.visit("/")
  tab.set_frame_rate(10)
  wait(1s)
  tab
}

test "a damaged entry costs only its own dish, and the others last through a win" {
  tab = open_with_damaged_entry(none)
  expect tally(tab) == ["3 / 48"] and tab.texts(css("h2")) == ["Cold Snap"]
  play(tab, Shot { size: 33, angle: 14, power: 85 })
  tab.reload()
  expect tally(tab) == ["6 / 48"]
}

test "opening on a round that was won saves its stars beside those round a damaged entry" {
  tab = open_with_damaged_entry(
    `{"dish":"Table for Two","flicks":[{"size":37,"angle":-26,"power":70},`
      + `{"size":17,"angle":-23,"power":70},{"size":27,"angle":-23,"power":100}],`
      + `"fillers":[null,null],"dials":{"size":27,"angle":-23,"power":100}}`
  )
  expect tab.count(css(".verdict .earned")) == 2 and tally(tab) == ["5 / 48"]
  tab.reload()
  expect tally(tab) == ["5 / 48"]
}

test "a special can be cooked, keeps no stars, and leads to another" {
  tab = open_game()
  tab.click("Menu")
  tab.click("Chef's special")
  name = tab.texts(css("h2"))[0]
  number = name.strip_prefix("Special No. ")?.to_int() else panic("the ticket names no special")
  play(tab, (special.invent(number) else panic("there's no such special")).recipe[0])
  wait(1s)
  expect tab.is_visible("Perfect dough!") and tab.stored(:local, "scorebook") is none
  tab.click("Try a special")
  expect tab.texts(css("h2")) != [name] and attempts(tab) == ["No flicks yet."]
}
