import ./menu
import ./samples { played }
import ./starters { bank_shot, cold_snap }

test "the guide is the start of the track that the shot then leaves" (shot: Shot) {
  guide = foresee(bank_shot.after([]), shot, 60).footprints
  expect not guide.is_empty() and played(bank_shot, [shot]).track.footprints[..guide.size] == guide
}

test "a track marks where the drop sizzled" {
  dish = cold_snap
  footprints = foresee(dish.after([]), dish.recipe[0], 600).footprints
  expect footprints[0] == Footprint { position: dish.pan.dropper, contact: :gliding }
  sizzled = footprints.filter(footprint => footprint.contact == :sizzling)
  expect sizzled.size > 5 and sizzled.all(footprint => 380.0 < footprint.position.x < 590.0)
}

test "a recipe has a way to each cup, whose last track ends there" {
  dish = menu.dishes[each(0..menu.dishes.size)]
  ways = recipe_ways(dish)
  expect ways.map(way => way.cup).sorted() == dish.after([]).open_cups()
  expect ways.flat_map(way => way.shots) == dish.recipe
  for way in ways {
    end = way.tracks.last()?.footprints.last() else panic("the way has no track")
    expect way.tracks.size == way.shots.size
    expect end.position.distance_to(dish.pan.cups[way.cup].position) < 55.0
  }
}
