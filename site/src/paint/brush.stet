// Small strokes that all the pictures share.
import browser
import math { tau }
import ../rules/curve { Curve }
import ../rules/vector { Vector }

pub type Pen = CanvasRenderingContext2D

// How far a number's outline stands out from its ink, as a share of the type's size.
pub const outline_width = 0.12

// How far a digit's foot is below its middle, in the same terms. The canvas's own middle is lower.
const baseline = 0.36

pub fn disc(pen: Pen, center: Vector, radius: F64) {
  pen.begin_path()
  pen.arc(center.x, center.y, radius, 0, tau)
}

pub fn fill(pen: Pen, color: Str) {
  pen.fill_style = color
  pen.fill()
}

pub fn stroke(pen: Pen, color: Str, width: F64) {
  pen.stroke_style = color
  pen.line_width = width
  pen.line_cap = :round
  pen.line_join = :round
  pen.stroke()
}

// Fills a ball of this radius at the origin, lit from the top left.
pub fn fill_lit(pen: Pen, radius: F64, light: Str, middle: Str, dark: Str) {
  shading = pen.create_radial_gradient(-0.35 * radius, -0.4 * radius, 0, 0, 0, 1.1 * radius)
  shading.add_color_stop(0, light)
  shading.add_color_stop(0.55, middle)
  shading.add_color_stop(1, dark)
  pen.fill_style = shading
  pen.fill()
}

pub fn trace(pen: Pen, curve: Curve) {
  pen.begin_path()
  match curve {
    :spot(at) => pen.arc(at.x, at.y, 0.1, 0, tau)
    :line(from, to) => {
      pen.move_to(from.x, from.y)
      pen.line_to(to.x, to.y)
    }
    :arc(center, radius, start, sweep) =>
      pen.arc(center.x, center.y, radius, start.to_radians(), (start + sweep).to_radians())
  }
}

// Draws with the origin moved to `origin`, and then puts the pen back as it was.
pub fn at(pen: Pen, origin: Vector, draw: fn()) {
  pen.save()
  pen.translate(origin.x, origin.y)
  draw()
  pen.restore()
}

// The same, but with up at the top of the screen, however the griddle has been turned.
pub fn upright_at(pen: Pen, origin: Vector, draw: fn()) {
  at(pen, origin, () => {
    transform = pen.get_transform()
    pen.rotate(-transform.b.atan2(transform.a))
    draw()
  })
}

// Writes text that's centered on the origin.
pub fn write(pen: Pen, text: Str, size: F64, color: Str) {
  set_type(pen, size)
  pen.fill_style = color
  pen.fill_text(text, 0, size * baseline)
}

// The same, but with a pale `outline`, since a number may spill onto metal of any color.
pub fn write_outlined(pen: Pen, text: Str, size: F64, color: Str, outline: Str) {
  set_type(pen, size)
  pen.stroke_style = outline
  pen.line_join = :round

  // The wide stroke alone leaves a pinhole in the loop of an 8.
  for width in [2.0 * outline_width, outline_width] {
    pen.line_width = width * size
    pen.stroke_text(text, 0, size * baseline)
  }

  write(pen, text, size, color)
}

fn set_type(pen: Pen, size: F64) {
  pen.font = "700 {size}px system-ui, sans-serif"
  pen.text_align = :center
  pen.text_baseline = :alphabetic
}
