import ./menu
import ./round { Round }

test "the guide is the start of the track that the shot then leaves" (shot: Shot) {
  var round = Round(menu.dishes[2])
  guide = foresee(round.griddle, shot, 60).footprints
  expect round.flick(shot)
  while round.griddle.is_busy() { _ = round.tick() }
  expect not guide.is_empty() and round.track.footprints[..guide.size] == guide
}

test "a track marks where the drop sizzled" {
  dish = menu.dishes[1]
  footprints = foresee(dish.after([]), dish.recipe[0], 600).footprints
  expect footprints[0] == Footprint { position: dish.pan.dropper, contact: :gliding }
  sizzled = footprints.filter(footprint => footprint.contact == :sizzling)
  expect sizzled.size > 5 and sizzled.all(footprint => 380.0 < footprint.position.x < 590.0)
}

test "a recipe's last track ends at the cup" {
  dish = menu.dishes[each(0..menu.dishes.size)]
  tracks = recipe_tracks(dish)
  end = tracks.last()?.footprints.last() else panic("the recipe has no track")
  expect tracks.size == dish.par()
    and end.position.distance_to(dish.pan.cups[dish.pan.cups.size - 1].position) < 55.0
}
