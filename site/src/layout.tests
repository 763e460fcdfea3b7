// What's in view, and what's clear of what, at each size of window.
import test_tabs { BoundingBox, BrowserTab, css, wait }
import ./helpers { Screen, choose_dish, desktop, open_dish, open_game, play, sideways, upright }
import ./rules/banquets { harvest_feast }
import ./rules/drop { radius_of }
import ./rules/mains { thin_crust }
import ./rules/menu
import ./rules/pan { cup_radius }
import ./rules/samples { perfect_shot }
import ./rules/shot { Shot }
import ./rules/vector { Vector, point }

with test_tabs

fn holds(screen: Screen, box: BoundingBox) -> Bool {
  0.0 <= box.x <= F64(screen.width) - box.width and 0.0 <= box.y <= F64(screen.height) - box.height
}

// Which of these are partly or wholly outside the window, with the page at its top.
fn out_of_view(tab: BrowserTab, screen: Screen, targets: [Text]) -> List<Text> {
  scrolled = -tab.bounding_box(css(".kitchen")).y
  targets.filter(target => {
    box = tab.bounding_box(target)
    not holds(screen, BoundingBox { ..box, y: box.y + scrolled })
  })
}

test "a phone shows Thin Crust's griddle, order and third flick together with Size and Reheat" {
  screen = each(upright, sideways)
  tab = open_dish(thin_crust, on: screen)
  for _ in 0..3 { play(tab, Shot { size: 20, angle: -25, power: 70 }) }
  needed: List<Text> = [
    css("canvas"),
    css("b", text: "29 to 31"),
    css("li", text: "3. Size 20 boiled away."),
    "Size",
    "Reheat",
  ]
  expect out_of_view(tab, screen, needed) == []

  // The bridge takes 7 units from a drop, as it does from the chef's, until it's worn through.
  expect tab.texts(css(".stub li"))
    == ["1. Size 20 arrived as 13. Too dry!", "2. Size 20 arrived as 13. Too dry!"]
  expect tab.texts(css(".marker")) == ["20"]
}

fn expect_shot_in_view(tab: BrowserTab, screen: Screen) {
  needed: List<Text> = [
    css("canvas"),
    css(".order"),
    css(".attempts li:last-child"),
    "Size",
    "Flick",
    "Reheat",
  ]
  expect out_of_view(tab, screen, needed) == []
  expect not tab.overflows_horizontally(css("html"))

  // The metal itself is 960 of the canvas's 1,000 units.
  canvas = tab.bounding_box(css("canvas"))
  expect 0.96 * max(canvas.width, canvas.height)
    >= if screen.height > screen.width { 400.0 } else { 390.0 }
}

test "a phone shows all that a shot needs on every dish, before a flick and after it" {
  set_time_limit(480s)
  screen = Screen { ..each(upright, sideways), is_touch: each(false, true) }
  tab = open_game(on: screen)
  for dish in menu.dishes {
    choose_dish(tab, dish)
    expect_shot_in_view(tab, screen)
    play(tab, Shot { size: 40, angle: 180, power: 10 })
    expect_shot_in_view(tab, screen)
    expect tab.is_visible(dish.tip)
  }

  tab.click("Menu")
  wait(1s)  // On a touch screen, this button is where Menu was.
  tab.click("Chef's special")
  tab.click("Ask the chef")
  expect_shot_in_view(tab, screen)
  expect tab.is_visible(css(".scale")) and tab.is_visible(css(".reading"))
}

test "a phone shows each open cup's range and all that a shot needs, through a banquet" {
  set_time_limit(120s)
  screen = Screen { ..each(upright, sideways), is_touch: each(false, true) }
  tab = open_dish(harvest_feast, on: screen)
  ranges: List<Text> = ["A 5–7", "B 11–15", "C 19–23", "D 51–55"]
  for turn, shot in harvest_feast.recipe {
    expect tab.texts(css(".order span")) == ranges[min(turn, 3)..]
    expect not tab.overflows_horizontally(css(".order"))
    expect_shot_in_view(tab, screen)
    play(tab, shot)
  }

  expect_shot_in_view(tab, screen)
}

test "four cups' rows and their buttons fit the ticket, in any window" {
  set_time_limit(120s)
  tab = open_game(
    on: each(
      desktop,
      Screen { width: 320, height: 568, is_touch: true },
      Screen { width: 667, height: 375 },
    )
  )
  choose_dish(tab, harvest_feast)
  for shot in harvest_feast.recipe { play(tab, shot) }
  expect tab.texts(css(".cups button"))
    == ["12, -18°, 45%", "24, -20°, 80%", "36, -16°, 100%", "36, 37°, 100%"]
  paper = if tab.is_visible(css(".stub")) { ".stub" } else { ".ticket" }
  expect not tab.overflows_horizontally(css("{paper} .cups"))
    and not tab.overflows_horizontally(css("html"))
}

// The box in the window round a circle on the griddle, which stands on end on a tall canvas.
fn box_round(canvas: BoundingBox, center: Vector, radius: F64) -> BoundingBox {
  scale = max(canvas.width, canvas.height) / 1000.0
  (x, y) = (center.x + 20.0, center.y + 20.0)
  middle = if canvas.height > canvas.width { point(y, 1000.0 - x) } else { point(x, y) }
  BoundingBox {
    x: canvas.x + (middle.x - radius) * scale,
    y: canvas.y + (middle.y - radius) * scale,
    width: 2.0 * radius * scale,
    height: 2.0 * radius * scale,
  }
}

test "the newcomer's note is clear of the cup, the dropper and the beads on every dish" {
  set_time_limit(120s)
  tab = open_game(on: each(desktop, upright, sideways))
  for dish in menu.dishes {
    choose_dish(tab, dish)
    (canvas, note) = (tab.bounding_box(css("canvas")), tab.bounding_box(css(".coach")))
    for cup in dish.pan.cups {
      expect not note.overlaps(box_round(canvas, cup.position, cup_radius))
    }

    expect not note.overlaps(box_round(canvas, dish.pan.dropper, 30.0))
    for bead in dish.pan.beads {
      expect not note.overlaps(box_round(canvas, bead.position, radius_of(bead.volume)))
    }
  }
}

// A special's cup and dropper can be almost anywhere, so no part of the griddle is safe to cover.
test "the newcomer's note is in view and off the griddle in any window, and goes without a jolt" {
  (width, height) = each(
    (320, 568),
    (390, 664),
    (430, 932),
    (667, 375),
    (768, 1024),
    (844, 390),
    (1024, 700),
    (1280, 800),
    (1920, 900),
  )
  screen = Screen { width, height, is_touch: each(false, true) }
  tab = open_game(on: screen)
  note = tab.bounding_box(css(".coach"))
  expect holds(screen, note) and not tab.overflows_horizontally(css("html"))
  for target in [css("canvas"), css(".thermometer"), css(".controls"), css(".ticket")] {
    expect not note.overlaps(tab.bounding_box(target))
  }

  before = tab.bounding_boxes(css("canvas, .controls"))
  tab.press("space")
  wait(200ms)
  expect not tab.is_visible(css(".coach"))
    and tab.bounding_boxes(css("canvas, .controls")) == before
}

test "on a phone, the help opens at its beginning" {
  tab = open_game(on: upright)
  tab.click("How to play")
  wait(1s)
  expect holds(upright, tab.bounding_box(css(".help h2")))
}

// The browser brings just the button that takes the focus into view, and not what's above it.
test "a dialog or the card of stars opens with its top and its focus in view, in any window" {
  set_time_limit(120s)
  (width, height) = each((320, 568), (390, 664), (667, 375), (844, 390), (1280, 800))
  screen = Screen { width, height }
  tab = open_game(on: screen)
  for button in ["Menu", "How to play"] {
    tab.click(button)
    expect_top_and_focus_in_view(tab, screen, css("dialog h2"))
    tab.press("escape")
  }

  // On a phone, this scrolls down to the sliders.
  play(tab, perfect_shot)
  expect_top_and_focus_in_view(tab, screen, css(".award"))
}

fn expect_top_and_focus_in_view(tab: BrowserTab, screen: Screen, top: Str) {
  wait(1500ms)
  expect holds(screen, tab.bounding_box(top)) and holds(screen, tab.bounding_box(css(":focus")))
}

// `point_at` scrolls to a point if it has to, and fails if something else is there.
fn expect_uncovered(tab: BrowserTab, target: Str) {
  box = tab.bounding_box(target)
  for across in [8.0, box.width / 2.0, box.width - 8.0] {
    for down in [4.0, box.height / 2.0, box.height - 4.0] { tab.point_at(target, across, down) }
  }
}

test "in a small window, nothing covers the card's buttons, and Next dish can be clicked" {
  set_time_limit(120s)
  (width, height) = each((640, 512), (620, 500), (500, 400), (568, 260))
  tab = open_game(on: Screen { width, height })
  play(tab, perfect_shot)
  wait(1500ms)
  for button in ["Cook it again", "Next dish"] { expect_uncovered(tab, button) }
  tab.click("Next dish")
  expect tab.texts(css("h2")) == ["Cold Snap"]
}

// The sizes are on both sides of each point where the layout changes. The last banquet has the
// widest card, and a browser that refuses to save puts up a notice as the card comes.
test "in any window from 320 by 260, all of the card can be scrolled to, and nothing is over it" {
  set_time_limit(300s)
  is_refused = each(false, true)
  tab = open_game(on: Screen { width: 800, height: 600, is_touch: is_refused })
  tab.set_storage_full(is_refused)
  choose_dish(tab, harvest_feast)
  for shot in harvest_feast.recipe { play(tab, shot) }
  wait(1500ms)
  expect tab.is_visible("Dismiss") == is_refused
  for width in [320, 400, 482, 513, 640, 961] {
    for height in [260, 319, 336, 337, 480, 481, 700] {
      tab.resize(width, height)
      (page, card) = (tab.bounding_box(css(".kitchen")), tab.bounding_box(css(".star-card")))
      is_on_page = card.y >= page.y and 0.0 <= card.x - page.x <= F64(width) - card.width
      expect (width, height, is_on_page) == (width, height, true)
      expect not tab.overflows_horizontally(css(".star-card"))
      expect not card.overlaps(tab.bounding_box(css(".thermometer")))
      for target in [css(".award"), css(".star-card ul"), "Cook it again", "Try a special"] {
        box = tab.bounding_box(target)
        tab.point_at(target, 8, 4)
        tab.point_at(target, box.width - 8.0, box.height - 4.0)
      }
    }
  }
}
