// Draws drops, each with its volume written on it.
import browser
import math { tau }
import ../rules/drop { Drop }
import ../rules/heat { Contact }
import ../rules/vector { Vector, point, toward }
import ./brush { Pen, at, disc, fill, fill_lit, stroke, upright_at, write }

const outline_points = 36

pub fn draw_drop(pen: Pen, drop: Drop, contact: Contact, seconds: F64) {
  claim before write(_, text, _, _) { text == "{drop.volume}" }
  claim before upright_at(_, origin, _) { identical(origin, drop.position) }
  claim write.calls.size == 1

  radius = drop.radius()
  at(pen, drop.position, () => {
    if contact == :gliding { draw_cushion(pen, radius) }
    trace_outline(pen, drop, contact, seconds)
    match contact {
      :gliding => fill_lit(pen, radius, "#ffffff", "#a5e0ff", "#3b93d6")
      :sizzling => fill_lit(pen, radius, "#ffffff", "#e2eef6", "#93aec4")
    }

    stroke(pen, "rgb(255 255 255 / 0.75)", 1.2)
  })

  upright_at(
    pen,
    drop.position,
    () => write(pen, "{drop.volume}", max(11.0, radius * 1.05), "#0b2f4a"),
  )
}

// A gliding drop stands clear of its shadow, on a skirt of steam.
fn draw_cushion(pen: Pen, radius: F64) {
  disc(pen, point(3, 6), radius)
  fill(pen, "rgb(50 8 0 / 0.35)")
  disc(pen, Vector {}, radius + 4.0)
  fill(pen, "rgb(255 255 255 / 0.22)")
}

// Real drops pulse in star shapes as they float, and flatten and spit as they boil.
fn trace_outline(pen: Pen, drop: Drop, contact: Contact, seconds: F64) {
  phase = seconds * 9.0 + F64(drop.id)
  lobes = F64(3 + min(drop.volume / 14, 3))
  stretch = min(drop.speed() / 4000.0, 0.16)
  heading = drop.velocity.degrees().to_radians()
  pen.begin_path()
  for step in 0..outline_points {
    angle = tau * F64(step) / F64(outline_points)
    swell = match contact {
      :gliding => 0.06 * phase.sin() * (lobes * angle + seconds).cos()
      :sizzling =>
        0.12 + 0.12 * (9.0 * angle + 5.0 * phase).sin() * (4.0 * angle - 3.0 * phase).cos()
    }

    edge = toward(angle.to_degrees())
      * (drop.radius() * (1.0 + swell + stretch * (2.0 * (angle - heading)).cos()))
    pen.line_to(edge.x, edge.y)
  }

  pen.close_path()
}

// The mark that drops are flicked from.
pub fn draw_dropper(pen: Pen, position: Vector) {
  disc(pen, position, 29.0)
  stroke(pen, "rgb(50 8 0 / 0.45)", 5.0)
  stroke(pen, "#fff3dc", 2.0)
}

// A tag below the dropper, for resting water that the waiting drop hides.
pub fn draw_tag(pen: Pen, dropper: Vector, volume: Int) {
  claim any write(_, text, _, _) returned _ { text == "{volume}" }

  upright_at(pen, dropper, () => {
    pen.begin_path()
    pen.round_rect(-42, 36, 84, 38, 8)
    fill(pen, "#fff3dc")
    at(pen, point(0, 50), () => write(pen, "{volume}", 18.0, "#0b2f4a"))
    at(pen, point(0, 66), () => write(pen, "underneath", 11.0, "#0b2f4a"))
  })
}
