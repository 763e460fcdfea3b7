// The heat map, read back from the canvas, against a round that's played beside the page's.
import test_tabs { BrowserTab, css, wait }
import ./helpers {
  attempts, choose_dish, desktop, line_up, looks_like, open_dish, open_game, picture_in, play,
  upright_2x, wait_for_rest,
}
import ./paint/heat_map { Color, color_of }
import ./paint/shoreline { shoreline }
import ./rules/banquets { table_for_two }
import ./rules/dish { Dish }
import ./rules/heat { Cell, Heat, cell_under }
import ./rules/mains { thin_crust }
import ./rules/menu
import ./rules/round { Round }
import ./rules/samples { flick_to_rest }
import ./rules/shot { Shot }
import ./rules/starters { cold_snap, first_flick }
import ./rules/track { foresee }
import ./rules/vector { Vector, point, toward }

with test_tabs

const opening_shot = Shot { size: 20, angle: 0, power: 70 }

// What the page should have. `earlier` is the heat before the latest change to it.
data Model { round: Round, aim: Shot = opening_shot, earlier: Heat }

fn Model.new(dish: Dish) -> Model {
  round = Round(dish)
  Model { earlier: round.griddle.heat, round }
}

fn Model.play(edit self, shot: Shot) {
  (@earlier, @aim) = (@round.griddle.heat, shot)
  flick_to_rest(edit @round, shot)
}

fn Model.reheat(edit self) {
  @earlier = @round.griddle.heat
  @round = @round.reheated()
}

// Those of these places that have nothing drawn on them but heat.
fn Model.uncovered(self, places: [Vector]) -> List<Vector> {
  (griddle, pan) = (@round.griddle, @round.dish.pan)
  guide = foresee(griddle, @aim, 60)
  places.filter(place => {
    (across, down) = ((place.x - 480.0).abs(), (place.y - 300.0).abs())
    point(max(0.0, across - 410.0), max(0.0, down - 230.0)).length() < 58.0
      and pan.cups.all(cup => place.distance_to(cup.position) > 54.0)
      and place.distance_to(pan.dropper) > 34.0
      and pan.rims.all(rim => rim.distance_to(place) > 14.0)
      and not pan.ridges.any(
        ridges => ridges.left - 3.0 < place.x < ridges.right + 3.0
          and ridges.top - 3.0 < place.y < ridges.bottom + 3.0
      )
      and griddle.drops.all(drop => drop.position.distance_to(place) > drop.radius() + 9.0)
      and guide.footprints.all(dot => dot.position.distance_to(place) > 7.5)
      and @round.track.footprints.all(dot => dot.position.distance_to(place) > 4.0)
  })
}

fn is_by_shoreline(heat: Heat, place: Vector) -> Bool {
  any right in -2..=2 {
    any down in -2..=2 {
      (heat.under(place + point(F64(right), F64(down)) * 5.0) >= 200) != (heat.under(place) >= 200)
    }
  }
}

// A cell's own color is at its middle, and blends evenly into its neighbors'.
fn blended(heat: Heat, place: Vector) -> Color {
  var red = 0.5, green = 0.5, blue = 0.5
  for corner in [point(-2.5, -2.5), point(2.5, -2.5), point(-2.5, 2.5), point(2.5, 2.5)] {
    cell = cell_under(place + corner)
    away = (cell.center() - place) / 5.0
    (share, color) = ((1.0 - away.x.abs()) * (1.0 - away.y.abs()), color_of(heat.of(cell)))
    red += share * F64(color.red)
    green += share * F64(color.green)
    blue += share * F64(color.blue)
  }

  levels = [red, green, blue].map(level => u8(level.to_int_clamped(0, 255)))
  Color { red: levels[0], green: levels[1], blue: levels[2] }
}

// Reading a pixel is slow, so this picks `count` places from all along the list.
fn spread(places: [Vector], count: Int) -> List<Vector> {
  expect places.size >= count
  List.filled_by(count, index => places[(2 * index + 1) * places.size / (2 * count)])
}

// Reads 50 places from all over the griddle, 30 of the cells that changed last, and 5 on the line
// at 200 degrees.
fn expect_on_show(tab: BrowserTab, model: Model) {
  (picture, heat) = (picture_in(tab), model.round.griddle.heat)
  scattered = List.filled_by(400, n => point(2.4 * F64(n), (370.82 * F64(n)).floor_mod(600.0)))
  changed = List
    .filled_by(192 * 120, index => Cell { column: index / 120, row: index % 120 })
    .filter(cell => heat.of(cell) != model.earlier.of(cell))
    .map(cell => cell.center())
  for (places, count) in [(scattered, 50), (changed, if changed.is_empty() { 0 } else { 30 })] {
    bare = model.uncovered(places).filter(place => not is_by_shoreline(heat, place))
    for place in spread(bare, count) {
      seen = picture.color_at(picture.pixel_of(place))
      expect looks_like(seen, blended(heat, picture.snapped(place)))
    }
  }

  for place in spread(model.uncovered(shoreline(heat).map(stretch => stretch.from)), 5) {
    seen = picture.color_at(picture.pixel_of(place))
    expect seen.red > 120 and seen.blue > 85
  }
}

test "every dish shows its own fresh heat, and then what a miss has left of it" {
  set_time_limit(240s)
  tab = open_game(on: each(desktop, upright_2x))
  tab.set_reduced_motion(true)
  for dish in menu.dishes {
    var model = Model(dish)
    choose_dish(tab, dish)
    expect_on_show(tab, model)

    // The chef's aim, with far too little water or too much.
    wrong = Shot { ..dish.recipe[0], size: if dish.recipe[0].size > 24 { 16 } else { 40 } }
    play(tab, wrong)
    model.play(wrong)
    expect model.round.griddle.is_open(0)
    expect_on_show(tab, model)
  }
}

test "each shot meets the heat that was on show, hurried or not, until Reheat puts it back" {
  set_time_limit(120s)
  tab = open_dish(thin_crust, on: each(desktop, upright_2x))
  var model = Model(thin_crust)

  // Thin Crust's bridge carries two of these, and is then too cool for a third.
  shot = Shot { size: 20, angle: -25, power: 70 }
  line_up(tab, shot)
  for turn, ending in ["arrived as 13. Too dry!", "arrived as 13. Too dry!", "boiled away."] {
    tab.click("Flick")
    if turn == 1 { tab.click("Hurry") }
    wait_for_rest(tab)
    model.play(shot)
    expect attempts(tab).last() == "{turn + 1}. Size 20 {ending}"
    wait(2s)  // The steam clears.
    expect_on_show(tab, model)
  }

  tab.press("r")
  model.reheat()
  wait(100ms)
  expect_on_show(tab, model)
  play(tab, shot)
  expect attempts(tab) == ["1. Size 20 arrived as 13. Too dry!"]
}

test "a shot that's cut short by Reheat or by choosing a dish leaves no cooling on show" {
  set_time_limit(120s)
  tab = open_game(on: each(desktop, upright_2x))
  shot = Shot { size: 40, angle: -16, power: 70 }
  var cooled = Model(first_flick)
  cooled.play(shot)
  line_up(tab, shot)
  tab.click("Flick")
  wait(1s)
  var model = Model { ..Model(first_flick), earlier: cooled.round.griddle.heat }
  match each("Reheat", "the same dish", "another dish") {
    "Reheat" => {
      tab.click("Reheat")
      model = cooled
      model.reheat()
    }
    "the same dish" => choose_dish(tab, first_flick)
    else => {
      choose_dish(tab, cold_snap)
      model.round = Round(cold_snap)
    }
  }

  wait(1s)
  expect_on_show(tab, model)
}

test "nothing else that the player does changes the heat on show, nor does turning the phone" {
  set_time_limit(120s)
  tab = open_game(on: upright_2x)
  tab.set_reduced_motion(true)
  var model = Model(first_flick)
  shot = Shot { size: 40, angle: 0, power: 60 }
  play(tab, shot)
  model.play(shot)

  for button in [
    "Mute",
    "Ask the chef",
    "Ask the chef",
    "How to play",
    "Back to the griddle",
    "Menu",
    "Close",
  ] {
    tab.click(button)
  }

  for key in ["w", "s", "left", "right", "up", "down", "escape"] { tab.press(key) }
  line_up(tab, opening_shot)
  model.aim = opening_shot
  tab.click(css("canvas"))
  tab.hide()
  wait(1h)
  tab.show()
  wait(1s)
  expect_on_show(tab, model)

  tab.resize(844, 390, pixel_ratio: 2.0)
  wait(100ms)
  expect_on_show(tab, model)
}

test "a banquet's cup is lifted off, and leaves a faint ring with the heat on show inside it" {
  set_time_limit(120s)
  tab = open_game(on: desktop)
  tab.set_reduced_motion(each(false, true))
  choose_dish(tab, table_for_two)
  var model = Model(table_for_two)
  (shot, middle) = (model.round.dish.recipe[0], model.round.dish.pan.cups[0].position)
  play(tab, shot)
  model.play(shot)
  wait(2s)
  expect_on_show(tab, model)

  (picture, heat) = (picture_in(tab), model.round.griddle.heat)
  for place in [middle, middle + point(10, -5), middle + point(-8, 6)] {
    expect looks_like(
      picture.color_at(picture.pixel_of(place)),
      blended(heat, picture.snapped(place)),
    )
  }

  ring = List.filled_by(
    24,
    step => picture.color_at(picture.pixel_of(middle + toward(F64(step)) * 34.0)),
  )
  expect ring.any(color => color.blue > 110) and ring.all(color => color.blue < 200)

  tab.click("Reheat")
  wait(100ms)
  expect picture.color_at(picture.pixel_of(middle + point(-16, -12))).blue > 220
}
