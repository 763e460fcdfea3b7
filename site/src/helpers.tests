// What the page tests share. Their shots and saved texts are in rules/samples.tests.
import test_tabs { BoundingBox, BrowserTab, becomes_true, css, open_blank_tab, wait }
import ./paint/heat_map { Color }
import ./rules/dish { Dish }
import ./rules/shot { Shot }
import ./rules/vector { Vector, point }

pub data Screen { width: Int, height: Int, is_touch: Bool = false, pixel_ratio: F64 = 1.0 }

pub const desktop = Screen { width: 1280, height: 800 }
pub const upright = Screen { width: 390, height: 664 }
pub const sideways = Screen { width: 844, height: 390 }
pub const upright_touch = Screen { ..upright, is_touch: true }

// These have finer pixels, for reading the canvas.
pub const desktop_2x = Screen { ..desktop, pixel_ratio: 2.0 }
pub const upright_2x = Screen { ..upright, pixel_ratio: 2.0 }
pub const upright_3x = Screen { ..upright, pixel_ratio: 3.0 }
pub const sideways_3x = Screen { ..sideways, pixel_ratio: 3.0 }

// Without a screen, the tab has the test browser's own window. `stars` and `round` are texts to
// have in its storage beforehand.
pub fn open_game(
  on: Screen? = none,
  stars: Str? = none,
  round: Str? = none,
  pause: Duration = 200ms,
) -> BrowserTab {
  tab = open_blank_tab()
  if on is some(screen) {
    if screen.is_touch { tab.add_touch_screen() }
    tab.resize(screen.width, screen.height, pixel_ratio: screen.pixel_ratio)
  }

  if stars is not none { tab.store(:local, "scorebook", stars) }
  if round is not none { tab.store(:local, "round", round) }
  tab.visit("/")
  settle(tab, pause)
  tab
}

pub fn reload(tab: BrowserTab, pause: Duration = 200ms) {
  tab.reload()
  settle(tab, pause)
}

// A test is quicker with few frames, and each load of the page puts their rate back.
fn settle(tab: BrowserTab, pause: Duration) {
  tab.set_frame_rate(10)
  wait(pause)
}

// Where a point of the griddle is on the canvas, which is 1,000 units wide with a margin of 20.
pub fn on_canvas(tab: BrowserTab, x: F64, y: F64) -> (F64, F64) {
  scale = tab.bounding_box(css("canvas")).width / 1000.0
  ((x + 20.0) * scale, (y + 20.0) * scale)
}

pub fn color_on_griddle(tab: BrowserTab, x: F64, y: F64) -> Color {
  (left, top) = on_canvas(tab, x, y)
  color = tab.color_at(css("canvas"), left, top)
  Color { red: u8(color.r), green: u8(color.g), blue: u8(color.b) }
}

// The canvas's own pixels. This works out where the griddle is apart from `Frame`, which it checks.
pub data Picture { tab: BrowserTab, width: F64, height: F64, box: BoundingBox }

pub fn picture_in(tab: BrowserTab) -> Picture {
  sides = ["width", "height"].map(
    side => tab.attribute(css("canvas"), side)?.to_float() else panic("the canvas has no {side}")
  )
  Picture { tab, width: sides[0], height: sides[1], box: tab.bounding_box(css("canvas")) }
}

// Pixels to each of the griddle's units.
pub fn Picture.scale(self) -> F64 { max(@width, @height) / 1000.0 }

// A tall canvas has the griddle's left end at the bottom.
pub fn Picture.pixel_of(self, place: Vector) -> Vector {
  flat = (place + point(20, 20)) * @scale()
  if @height > @width { point(flat.y, @height - flat.x) } else { flat }
}

// The place on the griddle that's in the very middle of the pixel that has this one.
pub fn Picture.snapped(self, place: Vector) -> Vector {
  pixel = @pixel_of(place)
  shift = (point(pixel.x.floor() + 0.5, pixel.y.floor() + 0.5) - pixel) / @scale()
  place + if @height > @width { point(-shift.y, shift.x) } else { shift }
}

pub fn Picture.color_at(self, pixel: Vector) -> Color {
  color = @tab.color_at(
    css("canvas"),
    (pixel.x.floor() + 0.5) * @box.width / @width,
    (pixel.y.floor() + 0.5) * @box.height / @height,
  )
  Color { red: u8(color.r), green: u8(color.g), blue: u8(color.b) }
}

// The colors in three rows across the number on the drop that's here.
pub fn number_at(tab: BrowserTab, x: F64, y: F64) -> List<Color> {
  [-4.0, 0.0, 4.0].flat_map(
    down => List.filled_by(7, step => color_on_griddle(tab, x - 6.0 + 2.0 * F64(step), y + down))
  )
}

// The canvas blends a cell with its neighbors, which are a degree or two away.
pub fn looks_like(seen: Color, wanted: Color) -> Bool {
  [(seen.red, wanted.red), (seen.green, wanted.green), (seen.blue, wanted.blue)].all(
    ((a, b)) => (Int(a) - Int(b)).abs() <= 2
  )
}

pub fn line_up(tab: BrowserTab, shot: Shot) {
  tab.type("Size", "{shot.size}")
  tab.type("Aim", "{shot.angle}")
  tab.type("Power", "{shot.power}")
}

pub fn wait_for_rest(tab: BrowserTab) {
  expect becomes_true(30s, () => not tab.is_visible("Hurry"))
  wait(200ms)
}

pub fn play(tab: BrowserTab, shot: Shot) {
  line_up(tab, shot)
  tab.click("Flick")
  tab.click("Hurry")
  wait_for_rest(tab)
}

pub fn attempts(tab: BrowserTab) -> List<Text> { tab.texts(css(".attempts li")) }

pub fn flicks_in(tab: BrowserTab) -> Int { attempts(tab).last()?.cut('.').0.to_int() else 0 }

pub fn point_on_griddle(tab: BrowserTab, x: F64, y: F64) {
  (left, top) = on_canvas(tab, x, y)
  tab.point_at(css("canvas"), left, top)
}

// From (500, 300) to (386, 333) is 119 units, which is 70% power, at 16 degrees above the right.
pub fn pull_back(tab: BrowserTab) {
  point_on_griddle(tab, 500, 300)
  tab.pointer_down()
  point_on_griddle(tab, 386, 333)
}

pub fn dials(tab: BrowserTab) -> List<Text> { tab.texts(css(".dial b")) }

pub fn choose_dish(tab: BrowserTab, dish: Dish) {
  tab.click("Menu")
  tab.click(css(".dish", showing: dish.name))
  wait(200ms)
}

pub fn open_dish(dish: Dish, on: Screen? = none) -> BrowserTab {
  tab = open_game(on: on)
  choose_dish(tab, dish)
  tab
}

pub fn dish_in(tab: BrowserTab) -> Text { only_text(tab, ".ticket h2") }
pub fn reading(tab: BrowserTab) -> Text { only_text(tab, ".reading") }
pub fn tally(tab: BrowserTab) -> Text { only_text(tab, ".tally") }

fn only_text(tab: BrowserTab, selector: Str) -> Text {
  [text] = tab.texts(css(selector)) else panic("there should be just one {selector}")
  text
}

// The card comes a moment after the dough.
pub fn stars_on_card(tab: BrowserTab) -> Int {
  wait(1s)
  tab.count(css(".star-card .earned"))
}

pub fn rows(tab: BrowserTab) -> List<Text> {
  tab.texts(css(".cups tbody tr > *")).chunks(5).map(cells => cells.join(" | ").trim())
}

// Presses Tab at least once, and until the target has the focus.
pub fn tab_to(tab: BrowserTab, target: Str) {
  for _ in 0..20 {
    tab.press("tab")
    if tab.is_focused(target) { return }
  }

  panic("Tab never reaches {target}")
}
