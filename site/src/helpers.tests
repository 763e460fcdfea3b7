// What the page tests share.
import test_tabs { BrowserTab, becomes_true, css, open_tab, wait }
import ./paint/heat_map { Color }
import ./rules/shot { Shot }

pub fn open_game() -> BrowserTab {
  tab = open_tab("/")
  tab.set_frame_rate(10)
  wait(200ms)
  tab
}

// Where a point of the griddle is on the canvas, which is 1,000 units wide with a margin of 20.
pub fn on_canvas(tab: BrowserTab, x: F64, y: F64) -> (F64, F64) {
  scale = tab.bounding_box(css("canvas")).width / 1000.0
  ((x + 20.0) * scale, (y + 20.0) * scale)
}

pub fn color_on_griddle(tab: BrowserTab, x: F64, y: F64) -> Color {
  (left, top) = on_canvas(tab, x, y)
  color = tab.color_at(css("canvas"), left, top)
  Color { red: u8(color.r), green: u8(color.g), blue: u8(color.b) }
}

// The colors in three rows across the number on the drop that's here.
pub fn number_at(tab: BrowserTab, x: F64, y: F64) -> List<Color> {
  [-4.0, 0.0, 4.0].flat_map(
    down => List.filled_by(7, step => color_on_griddle(tab, x - 6.0 + 2.0 * F64(step), y + down))
  )
}

// The canvas blends a cell with its neighbors, which are a degree or two away.
pub fn looks_like(seen: Color, wanted: Color) -> Bool {
  [(seen.red, wanted.red), (seen.green, wanted.green), (seen.blue, wanted.blue)].all(
    ((a, b)) => (Int(a) - Int(b)).abs() <= 2
  )
}

pub fn line_up(tab: BrowserTab, shot: Shot) {
  tab.type("Size", "{shot.size}")
  tab.type("Aim", "{shot.angle}")
  tab.type("Power", "{shot.power}")
}

pub fn wait_for_rest(tab: BrowserTab) {
  expect becomes_true(30s, () => not tab.is_visible("Hurry"))
  wait(200ms)
}

pub fn play(tab: BrowserTab, shot: Shot) {
  line_up(tab, shot)
  tab.click("Flick")
  tab.click("Hurry")
  wait_for_rest(tab)
}

pub fn attempts(tab: BrowserTab) -> List<Text> { tab.texts(css(".attempts li")) }

pub fn point_on_griddle(tab: BrowserTab, x: F64, y: F64) {
  (left, top) = on_canvas(tab, x, y)
  tab.point_at(css("canvas"), left, top)
}

pub fn dials(tab: BrowserTab) -> List<Text> { tab.texts(css(".dial b")) }

// Dishes are numbered from 1, as on their tickets.
pub fn choose_dish(tab: BrowserTab, number: Int) {
  tab.click("Menu")
  tab.click(css(".dish:nth-child({number})"))
  wait(200ms)
}

// Presses Tab at least once, and until the target has the focus.
pub fn tab_to(tab: BrowserTab, target: Str) {
  for _ in 0..20 {
    tab.press("tab")
    if tab.is_focused(target) { return }
  }

  panic("Tab never reaches {target}")
}
