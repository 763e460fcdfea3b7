// How large the numbers on the griddle are set, and the room that they take on the screen.
import ../rules/drop { Drop }
import ../rules/pan { Pan }
import ../rules/vector { Vector, point }
import ./brush { outline_width }
import ./frame { Frame }

// These are shares of the type's size, with room for the widest of the usual system fonts.
const digit_width = 0.7
const digit_height = 0.8

// Its sides run with the screen's, and it's in the units of `Frame.to_upright`.
pub data Box { center: Vector, half: Vector }

pub fn Box.overlaps(self, other: Box) -> Bool {
  (@center.x - other.center.x).abs() < @half.x + other.half.x
    and (@center.y - other.center.y).abs() < @half.y + other.half.y
}

pub fn Box.distance_to(self, place: Vector) -> F64 {
  away = place - @center
  point(max(0.0, away.x.abs() - @half.x), max(0.0, away.y.abs() - @half.y)).length()
}

fn Box.is_within(self, size: Vector) -> Bool {
  @half.x <= @center.x <= size.x - @half.x and @half.y <= @center.y <= size.y - @half.y
}

// The box where it is, or else slid the shortest way that takes it off all the others. It stays on
// the canvas if it can.
pub fn Box.clear_of(self, others: [Box], frame: Frame) -> Box {
  claim every other in others { not result.overlaps(other) }

  var places: List<Vector> = [@center]
  for other in others {
    for side in [-1.0, 1.0] {
      beside = other.center + (other.half + @half + point(0.01, 0.01)) * side
      places.extend([point(@center.x, beside.y), point(beside.x, @center.y)])
    }
  }

  places
      .map(center => Box { center, half: @half })
      .filter(box => not others.any(other => box.overlaps(other)))
      .min_by(box => (not box.is_within(frame.upright_size()), box.center.distance_to(@center)))
    else panic("there's always room beyond the furthest box")
}

fn box_round(text: Str, size: F64, place: Vector, frame: Frame) -> Box {
  ink = point(digit_width * F64(text.char_count()), digit_height) / 2.0
  Box { center: frame.to_upright(place), half: (ink + point(outline_width, outline_width)) * size }
}

pub fn number_size(drop: Drop, frame: Frame) -> F64 {
  frame.legible(max(11.0, drop.radius() * 1.05))
}

pub fn number_box(drop: Drop, frame: Frame) -> Box {
  box_round("{drop.volume}", number_size(drop, frame), drop.position, frame)
}

pub fn order_size(frame: Frame) -> F64 { frame.legible(14.0) }

// In a banquet, a cup's range is this far below its middle, and its letter as far above.
pub fn label_offset(frame: Frame) -> Vector { point(0.0, 0.55 * order_size(frame)) }

pub fn order_box(pan: Pan, index: Int, frame: Frame) -> Box {
  cup = pan.cups[index]
  box = box_round(cup.order.label(), order_size(frame), cup.position, frame)
  if pan.is_banquet() { Box { ..box, half: box.half + label_offset(frame) } } else { box }
}
