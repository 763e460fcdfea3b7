// The tag by the dropper, for resting water that the waiting drop or its number hides.
import browser
import ../rules/drop { Drop }
import ../rules/griddle { Griddle }
import ../rules/vector { point }
import ./brush { Pen, at, fill, upright_at, write }
import ./frame { Frame }
import ./lettering { Box, number_box, order_box }
import ./water

// The tag is laid out for a number of this size, and grows with it.
const usual_size = 18.0
const half_of_tag = point(42, 19)

// It keeps this far from the dropper's middle.
const dropper_room = 36.0

pub fn hidden_water(griddle: Griddle, waiting: Drop, frame: Frame) -> Int {
  cover = number_box(waiting, frame)
  reach = water.reach_of(waiting, griddle.contact_of(waiting))
  griddle.drops.sum(drop => {
    number = number_box(drop, frame)
    is_hidden =
      drop.touches(waiting) or number.overlaps(cover) or number.distance_to(cover.center) < reach
    if is_hidden { drop.volume } else { 0 }
  })
}

// It hangs below the dropper, unless it would cover a number there or run off the canvas.
pub fn tag_box(griddle: Griddle, frame: Frame) -> Box {
  dropper = frame.to_upright(griddle.pan.dropper)
  half = half_of_tag * (frame.legible(usual_size) / usual_size)
  taken = griddle.drops.map(drop => number_box(drop, frame))
    + [Box { center: dropper, half: point(dropper_room, dropper_room) }]
    + griddle.open_cups().map(cup => order_box(griddle.pan, cup, frame))
  Box { center: dropper + point(0, dropper_room + half.y), half }.clear_of(taken, frame)
}

pub fn draw_tag(pen: Pen, griddle: Griddle, volume: Int, frame: Frame) {
  claim any write(_, text, _, _) returned _ { text == "{volume}" }

  (dropper, box) = (griddle.pan.dropper, tag_box(griddle, frame))
  size = frame.legible(usual_size)
  growth = size / usual_size
  upright_at(pen, dropper, () => at(pen, box.center - frame.to_upright(dropper), () => {
    pen.begin_path()
    pen.round_rect(-box.half.x, -box.half.y, 2.0 * box.half.x, 2.0 * box.half.y, 8)
    fill(pen, "#fff3dc")
    at(pen, point(0, -5) * growth, () => write(pen, "{volume}", size, "#0b2f4a"))
    at(pen, point(0, 11) * growth, () => write(pen, "underneath", 11.0 * growth, "#0b2f4a"))
  }))
}
