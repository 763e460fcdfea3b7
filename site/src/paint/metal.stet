// Draws the griddle itself: the heat map, and the ridges and rims that stand on it.
import browser
import ../rules/curve { Curve }
import ../rules/heat { Heat, columns, height, rows, width }
import ../rules/pan { Ridges, corner_radius, rim_margin }
import ../rules/vector { point }
import ./brush { Pen, at, stroke, trace }
import ./heat_map
import ./shoreline { shoreline }

const ridge_spacing = 13.0

pub fn draw_heat(pen: Pen, heat: Heat) {
  tiles = OffscreenCanvas(columns, rows)
  tile_pen = tiles.get_context("2d") else panic("a new canvas has a 2D context")
  tile_pen.put_image_data(ImageData(Uint8ClampedArray(heat_map.pixels(heat)), columns, rows), 0, 0)

  pen.save()
  trace_edge(pen, 0.0)
  pen.clip()
  pen.draw_image(tiles, 0, 0, width, height)
  draw_shoreline(pen, heat)
  pen.restore()
}

fn draw_shoreline(pen: Pen, heat: Heat) {
  pen.begin_path()
  for stretch in shoreline(heat) {
    pen.move_to(stretch.from.x, stretch.from.y)
    pen.line_to(stretch.to.x, stretch.to.y)
  }

  stroke(pen, "#4e2a4c", 7.0)
  stroke(pen, "#e58a8a", 1.2)
}

fn trace_edge(pen: Pen, outset: F64) {
  pen.begin_path()
  pen.round_rect(
    -outset,
    -outset,
    width + 2.0 * outset,
    height + 2.0 * outset,
    corner_radius + outset,
  )
}

pub fn draw_edge(pen: Pen) {
  trace_edge(pen, -rim_margin)
  stroke(pen, "rgb(0 0 0 / 0.3)", 7.0)
  trace_edge(pen, 5.0)
  stroke(pen, "#2b2826", 10.0 + 2.0 * rim_margin)
  trace_edge(pen, 3.0)
  stroke(pen, "#3d3936", 11.0)
  trace_edge(pen, -3.0)
  stroke(pen, "#77706a", 1.5)
}

// Each coat goes on all the rims before the next, so that rims which meet show no seam.
pub fn draw_rims(pen: Pen, rims: [Curve]) {
  at(pen, point(2, 4), () => coat(pen, rims, "rgb(0 0 0 / 0.3)", 2.0 * rim_margin + 3.0))
  coat(pen, rims, "#4b4845", 2.0 * rim_margin)
  coat(pen, rims, "#a9a49d", 1.3 * rim_margin)
  coat(pen, rims, "#e6e1d8", 0.4 * rim_margin)
}

fn coat(pen: Pen, rims: [Curve], color: Str, thickness: F64) {
  for rim in rims {
    trace(pen, rim)
    stroke(pen, color, thickness)
  }
}

// The ridges are open strokes, so that the heat shows between them.
pub fn draw_ridges(pen: Pen, ridges: Ridges, seconds: F64) {
  size = point(ridges.right - ridges.left, ridges.bottom - ridges.top)
  at(pen, ridges.center(), () => {
    pen.begin_path()
    pen.round_rect(-size.x / 2.0, -size.y / 2.0, size.x, size.y, 6)
    stroke(pen, "rgb(20 8 4 / 0.6)", 2.0)
    pen.clip()
    pen.rotate(ridges.heading.to_radians())
    draw_grooves(pen, size.length() / 2.0)
    draw_chevrons(pen, size.length() / 2.0, seconds)
  })
}

fn draw_grooves(pen: Pen, extent: F64) {
  pen.begin_path()
  var x = -extent
  while x < extent {
    pen.move_to(x, -extent)
    pen.line_to(x, extent)
    x += ridge_spacing
  }

  stroke(pen, "rgb(20 8 4 / 0.35)", 3.0)
}

// Arrowheads drift the way that the ridges push.
fn draw_chevrons(pen: Pen, extent: F64, seconds: F64) {
  spacing = 4.0 * ridge_spacing
  count = (extent / spacing).ceil().to_int_clamped(0, 20) + 1
  pen.begin_path()
  for column in -count..count {
    for row in -count..count {
      x = F64(column) * spacing + (seconds * 30.0).floor_mod(spacing)
      y = F64(row) * spacing
      pen.move_to(x - 5.0, y - 9.0)
      pen.line_to(x + 5.0, y)
      pen.line_to(x - 5.0, y + 9.0)
    }
  }

  stroke(pen, "rgb(255 246 224 / 0.85)", 3.0)
}
