import ../rules/mains { second_helping }
import ../rules/menu
import ../rules/pan { Bead, Pan }
import ../rules/vector { Vector, toward }
import ./frame { life_size }

// The canvas in windows of 390 by 664 and 844 by 390.
const upright_canvas = Frame { width: 279, height: 436 }
const sideways_canvas = Frame { width: 478, height: 306 }

fn with_bead(pan: Pan, offset: Vector, volume: Int) -> Griddle {
  Griddle(Pan { ..pan, burners: [], beads: [Bead { position: pan.dropper + offset, volume }] })
}

test "water is tagged if the waiting drop's number hides it, though the drops don't touch" {
  // These drops touch from 23 units apart. On a phone, their numbers are 35 wide and 19 high.
  pan = second_helping.pan
  waiting = Drop { id: 0, position: pan.dropper, volume: 10 }
  tagged = [point(20, 0), point(33, 0), point(0, 33), point(50, 0)].map(offset => {
    griddle = with_bead(pan, offset, 12)
    [upright_canvas, sideways_canvas, life_size].map(frame => hidden_water(griddle, waiting, frame))
  })

  expect tagged == [[12, 12, 12], [0, 12, 0], [12, 0, 0], [0, 0, 0]]
}

test "on every dish, the tag is on the canvas, near the dropper, and off a resting drop's number" {
  pan = menu.dishes[each(0..menu.dishes.size)].pan
  for degrees in 0..360 by 30 {
    for distance in [0.0, 25.0, 45.0, 65.0] {
      griddle = with_bead(pan, toward(F64(degrees)) * distance, 38)
      for frame in [upright_canvas, sideways_canvas, life_size] {
        box = tag_box(griddle, frame)
        far_corner = frame.upright_size() - box.center - box.half
        expect min(box.center.x - box.half.x, box.center.y - box.half.y) >= 0.0
        expect min(far_corner.x, far_corner.y) >= 0.0
        expect 35.9 < box.distance_to(frame.to_upright(pan.dropper)) < 80.0
        expect not box.overlaps(number_box(griddle.drops[0], frame))
      }
    }
  }
}
