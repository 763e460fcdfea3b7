// The numbers on the canvas, read from its pixels as a player would read them.
import test_tabs { BrowserTab, wait }
import ../helpers {
  Screen, attempts, choose_dish, desktop, desktop_2x, open_game, picture_in, play, sideways,
  sideways_3x, upright, upright_3x,
}
import ../rules/banquets { harvest_feast, table_for_two }
import ../rules/dish { Dish }
import ../rules/drop { Drop }
import ../rules/griddle { Griddle }
import ../rules/mains { full_breakfast, just_a_pinch, second_helping, thin_crust }
import ../rules/pan { Cup }
import ../rules/shot { Shot }
import ../rules/starters { first_flick, round_the_wok, two_peas }
import ../rules/vector { Vector, point }
import ./frame { Frame }
import ./heat_map { Color }
import ./tag { tag_box }

with test_tabs

// Characters, the holes in each, and their shapes, each stretched to five squares by seven.
data Alphabet { names: Text, holes: List<Int>, shapes: List<Text> }

const digit_shapes: List<Text> = [
  ".###. ###.. ####. ####. ..##. ##### .#### ##### .###. .###.",
  "##.## .##.. ...## ...## .###. ##... ##... ...## ##.## ##.##",
  "#...# .##.. ...## ...## .#.#. ####. ####. ...#. ##.## ##.##",
  "#...# .##.. ..##. .###. #..#. ...## ##.## ..##. .###. #####",
  "#...# .##.. .##.. ...## ##### ...## ##.## ..##. ##.## ...##",
  "##.## .##.. ##... ...## ...#. ...## ##.## .##.. ##.## ...##",
  ".###. ##### ##### ####. ...#. ####. .###. .##.. .###. ####.",
]

const letter_shapes: List<Text> = [
  "..#.. ####. .#### ####.",
  ".###. ##.## ##... ##.##",
  ".#.#. ##.## ##... #...#",
  ".#.#. ####. #.... #...#",
  ".###. ##.## ##... #...#",
  "##.## ##.## ##... ##.##",
  "#...# ####. .#### ####.",
]

const digits = Alphabet {
  names: "0123456789",
  holes: [1, 0, 0, 0, 1, 0, 1, 0, 2, 1],
  shapes: digit_shapes,
}

const letters = Alphabet { names: "ABCD", holes: [1, 2, 0, 1], shapes: letter_shapes }

// Text is scanned in steps of a 24th of its size, over this many rows.
const scan_rows = 23

// Where a character has ink, a column at a time.
type Glyph = List<List<Bool>>

data Print { ink: Color, edge: Color, alphabet: Alphabet = digits }

fn rgb(red: u8, green: u8, blue: u8) -> Color { Color { red, green, blue } }

const on_drop = Print { ink: rgb(11, 47, 74), edge: rgb(191, 232, 255) }
const on_tag = Print { ..on_drop, edge: rgb(255, 243, 220) }
const on_flour = Print { ink: rgb(74, 52, 32), edge: rgb(255, 250, 240) }
const on_dough = Print { ink: rgb(107, 66, 18), edge: rgb(248, 223, 166) }

// Whether this is the ink, its pale edge, or a blend of the two. No metal is.
fn Print.has(self, color: Color) -> Bool {
  share = F64(Int(color.green) - @ink.green) / F64(@edge.green - @ink.green)
  share > -0.02
    and [(color.red, @ink.red, @edge.red), (color.blue, @ink.blue, @edge.blue)].all(
      ((seen, dark, pale)) => F64(seen).is_near(F64(dark) + share * F64(pale - dark), 4.0)
    )
}

// Reads about this many `characters` that are upright on the screen, and centered on a place. They
// have to be in type of at least this `size`, and at least 11 CSS pixels. All their ink has to
// have a pale edge, so that it would stand out on any metal.
fn text_at(tab: BrowserTab, place: Vector, size: F64, characters: Int, print: Print) -> Text {
  picture = picture_in(tab)
  step = max(size * picture.scale(), 11.0 * picture.width / picture.box.width) / 24.0
  steps = 17 * characters / 2 + 4
  colors = List.filled_by(2 * steps + 1, x => List.filled_by(scan_rows, y => {
    offset = point(F64(x - steps), F64(y - scan_rows / 2)) * step
    picture.color_at(picture.pixel_of(place) + offset)
  }))

  var text = "", glyph = Glyph()
  for x in 0..colors.size {
    column = List.filled_by(scan_rows, y => is_ink(colors, x, y, print))
    for y, is_inked in column {
      if is_inked and around(colors, x, y).count(color => print.has(color)) < 5 {
        return "(ink without a pale edge)"
      }
    }

    if column.has(true) {
      glyph.push(column)
    } else if not glyph.is_empty() {
      text.add(character_of(glyph, print.alphabet))
      glyph.clear()
    }
  }

  text
}

// The color here, and those of the four beside it that were scanned.
fn around(colors: [List<Color>], x: Int, y: Int) -> List<Color> {
  [(0, 0), (-1, 0), (1, 0), (0, -1), (0, 1)].filter_map(
    ((right, down)) => colors.get(x + right)?.get(y + down)
  )
}

// A drop's shaded rim can have the color of thin ink, but it has no solid ink beside it.
fn is_ink(colors: [List<Color>], x: Int, y: Int, print: Print) -> Bool {
  colors[x][y].green < 130
    and print.has(colors[x][y])
    and around(colors, x, y).any(color => color.green < print.ink.green + 30 and print.has(color))
}

fn character_of(glyph: Glyph, alphabet: Alphabet) -> Text {
  inked = List.filled_by(scan_rows, row => row).filter(row => glyph.any(column => column[row]))
  (top, height) = (inked[0], inked[inked.size - 1] + 1 - inked[0])
  if height <= 5 and glyph.size >= 8 { return "–" }

  // A digit is 17 and a half rows high.
  if height < 17 { return "?" }

  // Each of the 35 squares is tried at nine points, and two thirds of those have to fit.
  holes = holes_in(glyph)
  fits = List
    .filled_by(alphabet.names.size, index => index)
    .filter(index => alphabet.holes[index] == holes)
    .map(index => {
      hits = List.filled_by(15 * 21, n => (n % 15, n / 15)).count(((x, y)) => {
        is_inked = glyph[(2 * x + 1) * glyph.size / 30][top + (2 * y + 1) * height / 42]
        is_inked == (alphabet.shapes[y / 3][6 * index + x / 3] == '#')
      })

      (hits, index)
    })

  (hits, index) = fits.max() else return "?"
  if hits >= 210 { "{Char(alphabet.names[index])}" } else { "?" }
}

// By Euler's formula, for ink that's all in one piece.
fn holes_in(glyph: Glyph) -> Int {
  var holes = 1
  for x, column in glyph {
    for y, is_inked in column {
      if not is_inked { continue }
      (right, below) = (has_ink(glyph, x + 1, y), has_ink(glyph, x, y + 1))
      holes += [right, below].count(is_joined => is_joined) - 1
      if right and below and has_ink(glyph, x + 1, y + 1) { holes -= 1 }
    }
  }

  holes
}

fn has_ink(glyph: Glyph, x: Int, y: Int) -> Bool { glyph.get(x)?.get(y) else false }

fn number_on(tab: BrowserTab, drop: Drop) -> Text {
  text_at(tab, drop.position, max(11.0, 1.05 * drop.radius()), "{drop.volume}".size, on_drop)
}

fn label_on_cup(tab: BrowserTab, dish: Dish) -> Text {
  cup = dish.pan.cups[0]
  text_at(tab, cup.position, 14.0, cup.order.label().char_count(), on_flour)
}

// The letter and the range of a banquet's cup, which are on two lines about its middle.
fn label_on_banquet_cup(tab: BrowserTab, cup: Cup) -> Text {
  canvas = picture_in(tab).box
  size = max(14.0, 11.1 * 1000.0 / max(canvas.width, canvas.height))
  down = (if canvas.height > canvas.width { point(-0.55, 0) } else { point(0, 0.55) }) * size
  letter = text_at(tab, cup.position - down, 14.0, 1, Print { ..on_flour, alphabet: letters })
  "{letter} {text_at(tab, cup.position + down, 14.0, cup.order.label().char_count(), on_flour)}"
}

// The number is a little above the tag's middle.
fn number_on_tag(tab: BrowserTab, griddle: Griddle) -> Text {
  canvas = picture_in(tab).box
  box = tag_box(griddle, Frame { width: canvas.width, height: canvas.height })
  middle = box.center - point(0, box.half.y * 5.0 / 19.0)
  place = if canvas.height > canvas.width { point(1000.0 - middle.y, middle.x) } else { middle }
  text_at(tab, place - point(20, 20), 18.0, 2, on_tag)
}

fn open_calmly(screen: Screen) -> BrowserTab {
  tab = open_game(on: screen)
  tab.set_reduced_motion(true)
  tab
}

test "the drop that's about to be flicked shows the size that's chosen" {
  set_time_limit(120s)
  tab = open_calmly(desktop_2x)

  // These have every digit, the least size and the greatest.
  for size in [8, 9, 17, 25, 36, 40] {
    tab.type("Size", "{size}")
    wait(100ms)
    expect number_on(tab, Drop { id: 0, position: point(150, 400), volume: size }) == "{size}"
  }
}

test "the digits on Full Breakfast's beads stand 8 pixels high on a phone, as in 11 pixel type" {
  set_time_limit(120s)
  tab = open_calmly(each(upright_3x, sideways_3x))
  choose_dish(tab, full_breakfast)
  picture = picture_in(tab)
  for bead in full_breakfast.pan.beads {
    middle = picture.pixel_of(bead.position)
    inked_rows = List.filled_by(33, row => F64(row - 16)).count(down => any right in 0..24 {
      picture.color_at(middle + point(F64(right), down)) == on_drop.ink
    })

    // The top row and the bottom one may be only partly inked.
    expect inked_rows + 2 >= 8 * 3
  }
}

test "all of Full Breakfast's numbers can be read, on a phone either way up or a larger screen" {
  set_time_limit(120s)
  screen = each(upright, sideways, Screen { width: 768, height: 1024 }, desktop)
  tab = open_calmly(Screen { ..screen, pixel_ratio: 3.0 })
  choose_dish(tab, full_breakfast)
  dish = full_breakfast
  drops = dish.after([]).drops + [Drop { id: 0, position: dish.pan.dropper, volume: 20 }]
  expect drops.map(drop => number_on(tab, drop)) == ["10", "12", "14", "20"]
  expect label_on_cup(tab, full_breakfast) == "42–48"
}

test "a bead shows its water, and so does a drop that has shrunk, and then merged" {
  set_time_limit(120s)
  tab = open_calmly(each(desktop_2x, upright_3x))
  choose_dish(tab, two_peas)
  dish = two_peas
  expect dish.after([]).drops.map(drop => number_on(tab, drop)) == ["22"]

  shots = [Shot { size: 30, angle: 0, power: 15 }, Shot { size: 37, angle: 0, power: 20 }]
  play(tab, shots[0])
  expect dish.after(shots[..1]).drops.map(drop => number_on(tab, drop)) == ["21", "29"]
  play(tab, shots[1])
  expect number_on(tab, dish.after(shots).drops[1]) == "64"
}

test "the cup is marked with the least and the most that its dish takes" {
  set_time_limit(120s)
  (screen, dish, label) = each(
    (desktop_2x, first_flick, "10–18"),
    (desktop_2x, just_a_pinch, "2–4"),
    (desktop_2x, second_helping, "52–58"),
    (upright_3x, round_the_wok, "6–10"),
    (upright_3x, thin_crust, "29–31"),
  )
  tab = open_calmly(screen)
  choose_dish(tab, dish)
  expect label_on_cup(tab, dish) == label
}

test "the cup keeps its mark after a wrong amount, and shows dough's water until it's reheated" {
  set_time_limit(120s)
  tab = open_calmly(each(desktop_2x, upright_3x))
  play(tab, Shot { size: 40, angle: -16, power: 70 })
  expect label_on_cup(tab, first_flick) == "10–18"
  play(tab, Shot { size: 23, angle: -16, power: 70 })
  expect text_at(tab, first_flick.pan.cups[0].position, 22.0, 2, on_dough) == "17"
  tab.click("Reheat")
  wait(100ms)
  expect label_on_cup(tab, first_flick) == "10–18"
}

test "a drop that has come to rest under the dropper still shows its water" {
  tab = open_calmly(desktop_2x)
  choose_dish(tab, second_helping)
  play(tab, Shot { size: 20, angle: 180, power: 30 })
  expect attempts(tab) == ["1. Size 20 came to rest as 17."]
  expect text_at(tab, point(140, 350), 18.0, 2, on_tag) == "17"
}

test "a resting drop's water can be read, however near the waiting drop it is" {
  set_time_limit(240s)
  tab = open_calmly(each(desktop_2x, upright_3x, sideways_3x))
  choose_dish(tab, second_helping)

  // These rebound to places from 41 units short of the dropper to 52 beyond it.
  for power in 26..=34 by 2 {
    shot = Shot { size: 20, angle: 180, power }
    tab.click("Reheat")
    play(tab, shot)
    tab.type("Size", "40")
    wait(100ms)
    griddle = second_helping.after([shot])
    drop = griddle.drops[0]
    expect number_on(tab, drop) == "{drop.volume}" or number_on_tag(tab, griddle) == "{drop.volume}"
  }
}

test "a banquet's open cups show their letters and ranges, even where the chef's line ends" {
  set_time_limit(120s)
  tab = open_calmly(each(desktop_2x, upright_3x))
  choose_dish(tab, table_for_two)
  tab.click("Ask the chef")
  wait(100ms)
  expect table_for_two.pan.cups.map(cup => label_on_banquet_cup(tab, cup)) == ["A 10–14", "B 29–31"]
}

test "a cup shows its dough and goes, and a drop that rests in its place can be read" {
  set_time_limit(120s)
  tab = open_calmly(each(desktop_2x, upright_3x))
  choose_dish(tab, table_for_two)
  dish = table_for_two
  shots = [dish.recipe[0], Shot { size: 20, angle: -23, power: 50 }]
  play(tab, shots[0])
  expect text_at(tab, dish.pan.cups[0].position, 22.0, 2, on_dough) == "12"

  play(tab, shots[1])
  expect attempts(tab).last() == "2. Size 20 came to rest as 13." and not tab.is_disabled("Flick")
  expect dish.after(shots).drops.map(drop => number_on(tab, drop)) == ["13"]
  expect label_on_banquet_cup(tab, dish.pan.cups[1]) == "B 29–31"
}

test "all four of Harvest Feast's labels can be read, on a phone either way up" {
  set_time_limit(120s)
  tab = open_calmly(each(upright_3x, sideways_3x))
  choose_dish(tab, harvest_feast)
  expect harvest_feast.pan.cups.map(cup => label_on_banquet_cup(tab, cup))
    == ["A 5–7", "B 11–15", "C 19–23", "D 51–55"]
}
