import ./menu
import ./round { Round }

test "the guide is the start of the track that the shot then leaves" (shot: Shot) {
  var round = Round(menu.dishes[2])
  guide = foresee(round.griddle, shot, 60).footprints
  expect round.flick(shot)
  while round.griddle.is_busy() { _ = round.tick() }
  expect not guide.is_empty() and round.track.footprints[..guide.size] == guide
}

test "a track marks where the drop sizzled" {
  dish = menu.dishes[1]
  footprints = foresee(dish.after([]), dish.recipe[0], 600).footprints
  expect footprints[0] == Footprint { position: dish.pan.dropper, contact: :gliding }
  sizzled = footprints.filter(footprint => footprint.contact == :sizzling)
  expect sizzled.size > 5 and sizzled.all(footprint => 380.0 < footprint.position.x < 590.0)
}

test "a recipe has a way to each cup, whose last track ends there" {
  dish = menu.dishes[each(0..menu.dishes.size)]
  ways = recipe_ways(dish)
  expect ways.map(way => way.cup).sorted() == dish.after([]).open_cups()
  expect ways.flat_map(way => way.shots) == dish.recipe
  for way in ways {
    end = way.tracks.last()?.footprints.last() else panic("the way has no track")
    expect way.tracks.size == way.shots.size
    expect end.position.distance_to(dish.pan.cups[way.cup].position) < 55.0
  }
}
