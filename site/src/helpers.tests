// What the page tests share.
import test_tabs { BoundingBox, BrowserTab, becomes_true, css, open_blank_tab, open_tab, wait }
import ./paint/heat_map { Color }
import ./rules/shot { Shot }
import ./rules/vector { Vector, point }

pub fn open_game() -> BrowserTab {
  tab = open_tab("/")
  tab.set_frame_rate(10)
  wait(200ms)
  tab
}

pub data Screen { width: Int, height: Int, is_touch: Bool = false, pixel_ratio: F64 = 1.0 }

pub const desktop = Screen { width: 1280, height: 800 }
pub const upright = Screen { width: 390, height: 664 }
pub const sideways = Screen { width: 844, height: 390 }

pub fn open_on(screen: Screen) -> BrowserTab {
  tab = open_blank_tab()
  if screen.is_touch { tab.add_touch_screen() }
  tab.resize(screen.width, screen.height, pixel_ratio: screen.pixel_ratio)
  tab.visit("/")
  tab.set_frame_rate(10)
  wait(200ms)
  tab
}

// Where a point of the griddle is on the canvas, which is 1,000 units wide with a margin of 20.
pub fn on_canvas(tab: BrowserTab, x: F64, y: F64) -> (F64, F64) {
  scale = tab.bounding_box(css("canvas")).width / 1000.0
  ((x + 20.0) * scale, (y + 20.0) * scale)
}

pub fn color_on_griddle(tab: BrowserTab, x: F64, y: F64) -> Color {
  (left, top) = on_canvas(tab, x, y)
  color = tab.color_at(css("canvas"), left, top)
  Color { red: u8(color.r), green: u8(color.g), blue: u8(color.b) }
}

// The canvas's own pixels. This works out where the griddle is apart from `Frame`, which it checks.
pub data Picture { tab: BrowserTab, width: F64, height: F64, box: BoundingBox }

pub fn picture_in(tab: BrowserTab) -> Picture {
  sides = ["width", "height"].map(
    side => tab.attribute(css("canvas"), side)?.to_float() else panic("the canvas has no {side}")
  )
  Picture { tab, width: sides[0], height: sides[1], box: tab.bounding_box(css("canvas")) }
}

// Pixels to each of the griddle's units.
pub fn Picture.scale(self) -> F64 { max(@width, @height) / 1000.0 }

// A tall canvas has the griddle's left end at the bottom.
pub fn Picture.pixel_of(self, place: Vector) -> Vector {
  flat = (place + point(20, 20)) * @scale()
  if @height > @width { point(flat.y, @height - flat.x) } else { flat }
}

// The place on the griddle that's in the very middle of the pixel that has this one.
pub fn Picture.snapped(self, place: Vector) -> Vector {
  pixel = @pixel_of(place)
  shift = (point(pixel.x.floor() + 0.5, pixel.y.floor() + 0.5) - pixel) / @scale()
  place + if @height > @width { point(-shift.y, shift.x) } else { shift }
}

pub fn Picture.color_at(self, pixel: Vector) -> Color {
  color = @tab.color_at(
    css("canvas"),
    (pixel.x.floor() + 0.5) * @box.width / @width,
    (pixel.y.floor() + 0.5) * @box.height / @height,
  )
  Color { red: u8(color.r), green: u8(color.g), blue: u8(color.b) }
}

// The colors in three rows across the number on the drop that's here.
pub fn number_at(tab: BrowserTab, x: F64, y: F64) -> List<Color> {
  [-4.0, 0.0, 4.0].flat_map(
    down => List.filled_by(7, step => color_on_griddle(tab, x - 6.0 + 2.0 * F64(step), y + down))
  )
}

// The canvas blends a cell with its neighbors, which are a degree or two away.
pub fn looks_like(seen: Color, wanted: Color) -> Bool {
  [(seen.red, wanted.red), (seen.green, wanted.green), (seen.blue, wanted.blue)].all(
    ((a, b)) => (Int(a) - Int(b)).abs() <= 2
  )
}

pub fn line_up(tab: BrowserTab, shot: Shot) {
  tab.type("Size", "{shot.size}")
  tab.type("Aim", "{shot.angle}")
  tab.type("Power", "{shot.power}")
}

pub fn wait_for_rest(tab: BrowserTab) {
  expect becomes_true(30s, () => not tab.is_visible("Hurry"))
  wait(200ms)
}

pub fn play(tab: BrowserTab, shot: Shot) {
  line_up(tab, shot)
  tab.click("Flick")
  tab.click("Hurry")
  wait_for_rest(tab)
}

pub fn attempts(tab: BrowserTab) -> List<Text> { tab.texts(css(".attempts li")) }

pub fn point_on_griddle(tab: BrowserTab, x: F64, y: F64) {
  (left, top) = on_canvas(tab, x, y)
  tab.point_at(css("canvas"), left, top)
}

pub fn dials(tab: BrowserTab) -> List<Text> { tab.texts(css(".dial b")) }

// Dishes are numbered from 1, and the banquets go on from 13.
pub fn choose_dish(tab: BrowserTab, number: Int) {
  tab.click("Menu")
  tab.click(css(".dish:nth-of-type({number})"))
  wait(200ms)
}

pub fn dish_in(tab: BrowserTab) -> Text { tab.texts(css(".ticket h2"))[0] }

pub fn table_for_two() -> BrowserTab {
  tab = open_game()
  choose_dish(tab, 13)
  tab
}

pub fn rows(tab: BrowserTab) -> List<Text> {
  tab.texts(css(".cups tbody tr > *")).chunks(5).map(cells => cells.join(" | ").trim())
}

// Presses Tab at least once, and until the target has the focus.
pub fn tab_to(tab: BrowserTab, target: Str) {
  for _ in 0..20 {
    tab.press("tab")
    if tab.is_focused(target) { return }
  }

  panic("Tab never reaches {target}")
}
