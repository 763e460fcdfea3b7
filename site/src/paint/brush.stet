// Small strokes that all the pictures share.
import browser
import math { tau }
import ../rules/curve { Curve }
import ../rules/vector { Vector }

pub type Pen = CanvasRenderingContext2D

pub fn disc(pen: Pen, center: Vector, radius: F64) {
  pen.begin_path()
  pen.arc(center.x, center.y, radius, 0, tau)
}

pub fn fill(pen: Pen, color: Str) {
  pen.fill_style = color
  pen.fill()
}

pub fn stroke(pen: Pen, color: Str, width: F64) {
  pen.stroke_style = color
  pen.line_width = width
  pen.line_cap = :round
  pen.line_join = :round
  pen.stroke()
}

// Fills a ball of this radius at the origin, lit from the top left.
pub fn fill_lit(pen: Pen, radius: F64, light: Str, middle: Str, dark: Str) {
  shading = pen.create_radial_gradient(-0.35 * radius, -0.4 * radius, 0, 0, 0, 1.1 * radius)
  shading.add_color_stop(0, light)
  shading.add_color_stop(0.55, middle)
  shading.add_color_stop(1, dark)
  pen.fill_style = shading
  pen.fill()
}

pub fn trace(pen: Pen, curve: Curve) {
  pen.begin_path()
  match curve {
    :spot(at) => pen.arc(at.x, at.y, 0.1, 0, tau)
    :line(from, to) => {
      pen.move_to(from.x, from.y)
      pen.line_to(to.x, to.y)
    }
    :arc(center, radius, start, sweep) =>
      pen.arc(center.x, center.y, radius, start.to_radians(), (start + sweep).to_radians())
  }
}

// Draws with the origin moved to `origin`, and then puts the pen back as it was.
pub fn at(pen: Pen, origin: Vector, draw: fn()) {
  pen.save()
  pen.translate(origin.x, origin.y)
  draw()
  pen.restore()
}

// The same, but with up at the top of the screen, however the griddle has been turned.
pub fn upright_at(pen: Pen, origin: Vector, draw: fn()) {
  at(pen, origin, () => {
    transform = pen.get_transform()
    pen.rotate(-transform.b.atan2(transform.a))
    draw()
  })
}

// Writes text that's centered on the origin.
pub fn write(pen: Pen, text: Str, size: F64, color: Str) {
  pen.font = "700 {size}px system-ui, sans-serif"
  pen.text_align = :center
  pen.text_baseline = :middle
  pen.fill_style = color
  pen.fill_text(text, 0, size * 0.05)
}
