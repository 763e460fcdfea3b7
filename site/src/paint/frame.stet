// How the griddle fits its canvas. On a tall canvas it stands on its left end, so drops go upward.
import browser
import ../rules/heat
import ../rules/vector { Vector, point }
import ./brush { Pen }

// The room round the griddle, for its outer rim.
const margin = 20.0
const long_side = heat.width + 2.0 * margin

// The size of a canvas, in pixels of any kind.
pub data Frame { width: F64, height: F64 }

fn Frame.is_tall(self) -> Bool { @height > @width }
fn Frame.scale(self) -> F64 { max(@width, @height) / long_side }

// The point of the griddle that's drawn at this pixel.
pub fn Frame.to_griddle(self, pixel: Vector) -> Vector {
  unturned = if @is_tall() { point(@height - pixel.y, pixel.x) } else { pixel }
  unturned / @scale() - point(margin, margin)
}

// Wipes the canvas, and has the pen use the griddle's units.
pub fn prepare(pen: Pen) {
  frame = Frame { width: F64(pen.canvas.width), height: F64(pen.canvas.height) }
  pen.reset_transform()
  pen.clear_rect(0, 0, frame.width, frame.height)
  if frame.is_tall() { pen.transform(0, -1, 1, 0, 0, frame.height) }
  pen.scale(frame.scale(), frame.scale())
  pen.translate(margin, margin)
}
