// Draws drops, each with its volume written on it.
import browser
import math { tau }
import ../rules/drop { Drop }
import ../rules/heat { Contact }
import ../rules/vector { Vector, point, toward }
import ./brush { Pen, at, disc, fill, fill_lit, stroke, upright_at, write, write_outlined }
import ./frame { Frame }
import ./lettering { number_size }

const outline_points = 36

pub fn draw_drop(pen: Pen, drop: Drop, contact: Contact, seconds: F64, frame: Frame) {
  claim before write(_, text, _, _) { text == "{drop.volume}" }
  claim before upright_at(_, origin, _) { identical(origin, drop.position) }
  claim write.calls.size == 1

  radius = drop.radius()
  at(pen, drop.position, () => {
    if contact == :gliding { draw_cushion(pen, radius) }
    trace_outline(pen, drop, contact, seconds)
    match contact {
      :gliding => fill_lit(pen, radius, "#ffffff", "#a5e0ff", "#3b93d6")
      :sizzling => fill_lit(pen, radius, "#ffffff", "#e2eef6", "#93aec4")
    }

    stroke(pen, "rgb(255 255 255 / 0.75)", 1.2)
  })

  upright_at(
    pen,
    drop.position,
    () => write_outlined(pen, "{drop.volume}", number_size(drop, frame), "#0b2f4a", "#bfe8ff"),
  )
}

// A gliding drop stands clear of its shadow, on a skirt of steam.
fn draw_cushion(pen: Pen, radius: F64) {
  disc(pen, point(3, 6), radius)
  fill(pen, "rgb(50 8 0 / 0.35)")
  disc(pen, Vector {}, radius + 4.0)
  fill(pen, "rgb(255 255 255 / 0.22)")
}

// Real drops pulse in star shapes as they float, and flatten and spit as they boil.
fn trace_outline(pen: Pen, drop: Drop, contact: Contact, seconds: F64) {
  phase = seconds * 9.0 + F64(drop.id)
  lobes = F64(3 + min(drop.volume / 14, 3))
  stretch = min(drop.speed() / 4000.0, 0.16)
  heading = drop.velocity.degrees().to_radians()
  pen.begin_path()
  for step in 0..outline_points {
    angle = tau * F64(step) / F64(outline_points)
    swell = match contact {
      :gliding => 0.06 * phase.sin() * (lobes * angle + seconds).cos()
      :sizzling =>
        0.12 + 0.12 * (9.0 * angle + 5.0 * phase).sin() * (4.0 * angle - 3.0 * phase).cos()
    }

    edge = toward(angle.to_degrees())
      * (drop.radius() * (1.0 + swell + stretch * (2.0 * (angle - heading)).cos()))
    pen.line_to(edge.x, edge.y)
  }

  pen.close_path()
}

// How far the outline of a drop that's standing still can get from its middle.
pub fn reach_of(drop: Drop, contact: Contact) -> F64 {
  drop.radius() * if contact == :gliding { 1.06 } else { 1.24 }
}

// The mark that drops are flicked from.
pub fn draw_dropper(pen: Pen, position: Vector) {
  disc(pen, position, 29.0)
  stroke(pen, "rgb(50 8 0 / 0.45)", 5.0)
  stroke(pen, "#fff3dc", 2.0)
}
