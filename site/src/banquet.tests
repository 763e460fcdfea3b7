// A banquet on the page, from the menu to its card of stars.
import test_tabs { css, role, wait }
import ./helpers {
  attempts, choose_dish, desktop, dials, line_up, open_dish, open_game, play, reading, rows,
  upright, wait_for_rest,
}
import ./rules/banquets { carving_fork, table_for_two }
import ./rules/mains { thin_crust }
import ./rules/samples { fill_a, fill_b, odd_dials }
import ./rules/shot { Shot }

with test_tabs

test "only the last cup's dough brings the card, and saves stars" {
  tab = open_dish(table_for_two)
  play(tab, fill_a)
  wait(2s)
  expect attempts(tab) == ["1. Size 17 arrived in A as 12. Dough!"]
  expect not tab.is_visible(css(".star-card")) and tab.stored(:local, "scorebook") is none
  expect dials(tab) == ["17", "-23°", "70%"]
  expect reading(tab) == "316°C under the dropper: water glides"

  (size, amount, stars, ideal) = each((37, 30, 3, "Met"), (38, 31, 2, "Missed"))
  play(tab, Shot { ..fill_b, size })
  wait(1s)
  expect attempts(tab)[1] == "2. Size {size} arrived in B as {amount}. Dough!"
  expect tab.texts(css(".star-card li")) == [
    "Met: Fill every cup",
    "Met: Take no more than 2 flicks",
    "{ideal}: Give every cup its ideal",
  ]
  expect tab.count(css(".star-card .earned")) == stars
  expect tab.stored(:local, "scorebook") == "\{\"best\":\{\"Table for Two\":{stars}}}"
}

test "a flick's result is judged by the cup that it names" {
  tab = open_dish(table_for_two)
  play(tab, Shot { ..fill_a, size: 35 })
  expect attempts(tab) == ["1. Size 35 arrived in A as 30. Too wet!"]
  tab.click("Reheat")
  play(tab, Shot { ..fill_b, angle: -26 })
  play(tab, fill_a)
  expect attempts(tab)
    == ["1. Size 37 arrived in B as 30. Dough!", "2. Size 17 arrived in A as 7. Too dry!"]
}

test "the menu lists the twelve dishes, and then the banquets under their own heading" {
  tab = open_game()
  tab.click("Menu")
  expect tab.texts(css(".dishes h3, .dishes .name")) == [
    "First Flick", "Cold Snap", "Bank Shot", "Crinkle Cut", "Two Peas", "Round the Wok",
    "Thin Crust", "Just a Pinch", "Second Helping", "Cinnamon Swirl", "Back Burner",
    "Full Breakfast", "Banquets", "Table for Two", "Carving Fork", "Lazy Susan", "Harvest Feast",
  ]
}

test "a cup's row keeps its shot through Reheat, and its button only sets the dials" {
  set_time_limit(120s)
  tab = open_dish(table_for_two, on: each(desktop, upright))
  fresh: List<Text> = ["A | 10–14 | 12 | open |", "B | 29–31 | 30 | open |"]
  expect rows(tab) == fresh
  play(tab, fill_a)
  expect rows(tab) == ["A | 10–14 | 12 | 12 | 17, -23°, 70%", fresh[1]]

  line_up(tab, odd_dials)
  tab.click("Reheat")
  expect rows(tab) == ["A | 10–14 | 12 | open | 17, -23°, 70%", fresh[1]]
  expect reading(tab) == "325°C under the dropper: water glides"
  tab.click("Set the dials for A to 17, -23°, 70%")
  wait(1s)
  expect dials(tab) == ["17", "-23°", "70%"] and attempts(tab) == ["No flicks yet."]
  tab.press("space")
  wait_for_rest(tab)
  expect attempts(tab) == ["1. Size 17 arrived in A as 12. Dough!"]

  choose_dish(tab, thin_crust)
  choose_dish(tab, table_for_two)
  expect rows(tab) == fresh
}

test "a row keeps the shot that was flicked, though the dials are turned while it runs" {
  tab = open_dish(table_for_two)
  line_up(tab, Shot { ..fill_a, size: 18 })
  tab.click("Flick")
  line_up(tab, fill_b)
  wait_for_rest(tab)
  expect rows(tab)[0] == "A | 10–14 | 12 | 13 | 18, -23°, 70%"

  tab.click("Flick")
  wait_for_rest(tab)
  wait(1s)
  tab.click("Cook it again")
  tab.click("Set the dials for A to 18, -23°, 70%")
  tab.press("s")
  tab.press("left")
  expect dials(tab) == ["17", "-24°", "70%"]
  expect rows(tab)[1] == "B | 29–31 | 30 | open | 37, -25°, 70%"
}

test "the rows are a table with a name and headings, and Tab reaches it and then its buttons" {
  tab = open_dish(table_for_two)
  play(tab, fill_a)
  expect tab.is_visible(role(:table, "The cups"))
  expect tab.texts(role(:columnheader)) == ["Cup", "Needs", "Ideal", "Got", "Last filled by"]
  tab.press_in("How to play", "tab")
  expect tab.is_focused(role(:region, "The cups"))
  tab.press("tab")
  expect tab.is_focused("Set the dials for A to 17, -23°, 70%")
}

test "the gauge marks each open cup's range, by letter" {
  tab = open_dish(table_for_two)
  expect tab.texts(css(".wanted")) == ["A", "B"]
  for (letter, least, most) in [("A", 10, 14), ("B", 29, 31)] {
    wanted = tab.bounding_box(css(".ticket .wanted", text: letter))
    for size in [least - 1, least, most, most + 1] {
      tab.type("Size", "{size}")
      marker = tab.bounding_box(css(".ticket .marker"))
      expect (wanted.x < marker.x + marker.width / 2.0 < wanted.x + wanted.width)
        == (least <= size <= most)
    }
  }

  play(tab, fill_a)
  expect tab.texts(css(".wanted")) == ["B"]
  play(tab, fill_b)
  expect tab.texts(css(".wanted")) == [] and tab.texts(css(".marker")) == ["30"]
}

test "Carving Fork's three ranges are three marks with gaps between them, lettered A, C and B" {
  set_time_limit(120s)
  tab = open_dish(carving_fork, on: each(desktop, upright))
  ranges = [("A", 7, 13), ("C", 14, 20), ("B", 21, 27)]
  marks = ranges.map(range => tab.bounding_box(css(".wanted", text: range.0)))
  for index in 1..3 {
    expect marks[index].x - (marks[index - 1].x + marks[index - 1].width) >= 2.5
  }

  // No drop is as small as 7.
  for size in [8, 13, 14, 20, 21, 27, 28] {
    tab.type("Size", "{size}")
    marker = tab.bounding_box(css(".marker"))
    for index, (_, least, most) in ranges {
      expect (0.0 < marker.x + marker.width / 2.0 - marks[index].x < marks[index].width)
        == (least <= size <= most)
    }
  }

  expect marks.all(mark => mark.width.is_near(marks[0].width, 0.1))
}

test "a phone's ticket has the ranges of the cups that are open" {
  tab = open_dish(table_for_two, on: upright)
  expect tab.texts(css(".order span")) == ["A 10–14", "B 29–31"]
  play(tab, fill_a)
  expect tab.texts(css(".order span")) == ["B 29–31"]
  play(tab, fill_b)
  expect tab.texts(css(".order")) == ["Every cup is filled."]
}

test "the help explains banquets" {
  tab = open_game()
  tab.click("How to play")
  expect tab.has_text(css(".help"), "A banquet has two to four lettered cups")
}
