import test_tabs { css, wait }
import ./helpers { attempts, dials, dish_in, open_game, play, reload, stars_on_card, tally }
import ./rules/menu
import ./rules/samples { fill_a, fill_b, kept_text, miss, perfect_shot }
import ./rules/shot { Shot }
import ./rules/special
import ./rules/starters { bank_shot, cold_snap, first_flick }

with test_tabs

test "dough earns stars, and the next dish starts afresh" {
  tab = open_game()
  play(tab, Shot { ..perfect_shot, size: 22 })
  wait(1s)
  expect tab.is_disabled("Flick") and tally(tab) == "2 / {stars_on_offer}"
  expect tab.texts(css(".star-card li"))
    == ["Met: Make dough", "Met: Take no more than 1 flick", "Missed: Arrive with exactly 14"]
  expect tab.count(css(".star-card .earned")) == 2
  tab.press("enter")
  expect tab.texts(css("h2")) == ["Cold Snap"] and tab.count(css(".ticket .earned")) == 0
  expect attempts(tab) == ["No flicks yet."] and dials(tab) == ["20", "0°", "70%"]
}

test "a dish keeps its best stars, and with no round kept, a reload goes on to the next" {
  set_time_limit(120s)
  tab = open_game()
  play(tab, perfect_shot)
  wait(1s)
  tab.click("Cook it again")
  expect attempts(tab) == ["No flicks yet."] and dials(tab) == ["20", "-16°", "70%"]
  play(tab, miss)
  play(tab, perfect_shot)
  wait(1s)
  expect tab.count(css(".star-card .earned")) == 2 and tab.count(css(".ticket .earned")) == 3
  tab.reload()
  wait(1s)
  expect tab.count(css(".star-card .earned")) == 2 and tab.count(css(".ticket .earned")) == 3
  tab.store(:local, "round", none)
  tab.reload()
  expect tally(tab) == "3 / {stars_on_offer}" and tab.texts(css("h2")) == ["Cold Snap"]
}

test "a worse win shows its own stars on the card, and leaves the total alone" {
  tab = open_game()
  too_big = Shot { ..perfect_shot, size: 22 }
  play(tab, too_big)
  expect attempts(tab) == ["1. Size 22 arrived as 16. Dough!"]
  expect stars_on_card(tab) == 2 and tab.is_visible("Lovely dough!")
  tab.click("Cook it again")
  for shot in [miss, too_big] { play(tab, shot) }
  expect stars_on_card(tab) == 1 and tab.is_visible("That's dough!") and tally(tab) == "2 / 48"
}

test "the menu shows each dish's stars, and choosing one in the middle of a shot drops that shot" {
  tab = open_game()
  tab.store(:local, "scorebook", `{"best":{"Cold Snap":1,"Bank Shot":3,"Off the Menu":2}}`)
  tab.click("Flick")
  tab.click("Menu")
  expect tally(tab) == "4 / {stars_on_offer}"
  for (dish, stars) in [(first_flick, 0), (cold_snap, 1), (bank_shot, 3)] {
    place = menu.position_of(dish) else panic("{dish.name} is on the menu")
    expect tab.count(css(".dish:nth-child({place + 1}) .earned")) == stars
  }

  tab.click(css(".dish", showing: "Bank Shot"))
  wait(1s)
  expect tab.texts(css("h2")) == ["Bank Shot"] and attempts(tab) == ["No flicks yet."]
}

// The text of a scorebook in which each of these dishes has this many stars.
fn stars_text(dishes: [Dish], stars: Stars) -> Text {
  `{"best":{` + dishes.map(dish => "\"{dish.name}\":{stars}").join(",") + "}}"
}

test "a player who had all 36 stars keeps them, and goes on to Table for Two" {
  tab = open_game(stars: stars_text(menu.singles, 3), pause: 0ms)
  expect tally(tab) == "36 / 48" and tab.texts(css("h2")) == ["Table for Two"]
}

test "with a star for every dish, the page opens on First Flick, without the newcomer's note" {
  tab = open_game(stars: stars_text(menu.dishes, 1))
  expect dish_in(tab) == "First Flick" and tally(tab) == "16 / 48"
  expect not tab.is_visible(css(".coach"))
}

test "a scorebook that can't be read counts as empty" {
  unreadable = each(`{"best":{"First Flick":99}}`, `{"best":{"First Flick":3`)
  tab = open_game(stars: unreadable, pause: 0ms)
  expect tally(tab) == "0 / {stars_on_offer}" and tab.texts(css("h2")) == ["First Flick"]
}

const one_damaged_entry = `{"best":{"First Flick":3,"Cold Snap":9}}`

test "a damaged entry costs only its own dish, and the others last through a win" {
  tab = open_game(stars: one_damaged_entry, pause: 1s)
  expect tally(tab) == "3 / 48" and tab.texts(css("h2")) == ["Cold Snap"]
  play(tab, Shot { size: 33, angle: 14, power: 85 })
  tab.reload()
  expect tally(tab) == "6 / 48"
}

test "opening on a round that was won saves its stars beside those round a damaged entry" {
  flicks = [Shot { ..fill_b, angle: -26 }, fill_a, Shot { size: 27, angle: -23, power: 100 }]
  won = kept_text("Table for Two", flicks: flicks, fillers: [none, none], dials: flicks[2])
  tab = open_game(stars: one_damaged_entry, round: won, pause: 0ms)
  expect stars_on_card(tab) == 2 and tally(tab) == "5 / 48"
  tab.reload()
  expect tally(tab) == "5 / 48"
}

test "a win that's no better than the saved one writes nothing, whether it's played or comes back" {
  set_time_limit(120s)
  tab = open_game(stars: one_damaged_entry, round: kept_text("First Flick"))
  play(tab, perfect_shot)
  for visit in 0..3 {
    if visit == 2 { tab.set_storage_full(true) }
    if visit > 0 { reload(tab) }
    expect stars_on_card(tab) == 3 and not tab.is_visible("Dismiss")
    expect tab.stored(:local, "scorebook") == one_damaged_entry
  }
}

test "stars that the browser refused are saved with the next win, even a worse one" {
  tab = open_game()
  tab.set_storage_full(true)
  play(tab, perfect_shot)
  expect stars_on_card(tab) == 3 and tab.is_visible("Dismiss")
  tab.set_storage_full(false)
  tab.click("Cook it again")
  expect tab.stored(:local, "scorebook") is none
  play(tab, Shot { ..perfect_shot, size: 22 })
  expect tab.stored(:local, "scorebook") == `{"best":{"First Flick":3}}`
}

test "a special can be cooked, keeps no stars, and leads to another" {
  tab = open_game()
  tab.click("Menu")
  tab.click("Chef's special")
  name = tab.texts(css("h2"))[0]
  number = name.strip_prefix("Special No. ")?.to_int() else panic("the ticket names no special")
  play(tab, (special.invent(number) else panic("there's no such special")).recipe[0])
  wait(1s)
  expect tab.is_visible("Perfect dough!") and tab.stored(:local, "scorebook") is none
  tab.click("Try a special")
  expect tab.texts(css("h2")) != [name] and attempts(tab) == ["No flicks yet."]
}
