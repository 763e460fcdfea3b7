// How the griddle fits its canvas. On a tall canvas it stands on its left end, so drops go upward.
import browser
import ../rules/heat
import ../rules/vector { Vector, point }
import ./brush { Pen }

// The room round the griddle, for its outer rim.
const margin = 20.0
const long_side = heat.width + 2.0 * margin
const short_side = heat.height + 2.0 * margin

// In CSS pixels. The tenth makes up for the rounding of a canvas's sides to whole pixels.
const least_type = 11.1

// The size of a canvas, in pixels of any kind.
pub data Frame { width: F64, height: F64 }

// A canvas with a pixel for each of the griddle's units.
pub const life_size = Frame { width: long_side, height: short_side }

fn Frame.is_tall(self) -> Bool { @height > @width }
fn Frame.scale(self) -> F64 { max(@width, @height) / long_side }

// The point of the griddle that's drawn at this pixel.
pub fn Frame.to_griddle(self, pixel: Vector) -> Vector {
  unturned = if @is_tall() { point(@height - pixel.y, pixel.x) } else { pixel }
  unturned / @scale() - point(margin, margin)
}

// Where a point of the griddle is from the canvas's top left, still in the griddle's units.
pub fn Frame.to_upright(self, place: Vector) -> Vector {
  flat = place + point(margin, margin)
  if @is_tall() { point(flat.y, long_side - flat.x) } else { flat }
}

pub fn Frame.upright_size(self) -> Vector { point(@width, @height) / @scale() }

// The least size of type that can be read, in the griddle's units, if the frame is in CSS pixels.
pub fn Frame.least_size(self) -> F64 { least_type / @scale() }

pub fn Frame.legible(self, size: F64) -> F64 { max(size, @least_size()) }

// Wipes the canvas, and has the pen use the griddle's units.
pub fn prepare(pen: Pen) {
  frame = Frame { width: F64(pen.canvas.width), height: F64(pen.canvas.height) }
  pen.reset_transform()
  pen.clear_rect(0, 0, frame.width, frame.height)
  if frame.is_tall() { pen.transform(0, -1, 1, 0, 0, frame.height) }
  pen.scale(frame.scale(), frame.scale())
  pen.translate(margin, margin)
}
