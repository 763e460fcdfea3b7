// Draws the aids to aiming: tracks, the band that the player pulls, and the thermometer's probe.
import browser
import ../rules/curve { Curve }
import ../rules/pull { Pull }
import ../rules/track { Track }
import ../rules/vector { Vector }
import ./brush { Pen, disc, fill, stroke, trace }

// The start of the coming shot, in dots that dwindle. They're blue where the drop would sizzle.
pub fn draw_guide(pen: Pen, track: Track) {
  for index, footprint in track.footprints {
    remaining = 1.0 - F64(index) / F64(track.footprints.size)
    disc(pen, footprint.position, 2.0 + 2.2 * remaining)
    stroke(pen, "rgb(40 8 0 / 0.5)", 2.5)
    fill(pen, if footprint.contact == :gliding { "#ffffff" } else { "#6fc3ff" })
  }
}

pub fn draw_last_track(pen: Pen, track: Track) {
  for footprint in track.footprints {
    disc(pen, footprint.position, 1.6)
    fill(pen, "rgb(255 255 255 / 0.5)")
  }
}

// The wet path of a shot that's running. It has water's color, which no temperature has, and it's
// far narrower than the trail that will cool, so the heat shows on both sides.
pub fn draw_streak(pen: Pen, track: Track) {
  trace_track(pen, track)
  stroke(pen, "rgb(120 205 255 / 0.45)", 8.0)
  stroke(pen, "rgb(190 235 255 / 0.7)", 3.0)
}

pub fn draw_pull(pen: Pen, pull: Pull) {
  trace(pen, Curve.line(pull.anchor, pull.hand))
  stroke(pen, "rgb(255 243 220 / {if pull.is_taut() { 0.7 } else { 0.25 }})", 3.0)
  disc(pen, pull.anchor, 4.0)
  fill(pen, "#fff3dc")
  disc(pen, pull.hand, 10.0)
  stroke(pen, "#fff3dc", 2.5)
}

pub fn draw_probe(pen: Pen, position: Vector) {
  disc(pen, position, 8.0)
  stroke(pen, "rgb(40 8 0 / 0.5)", 6.0)
  stroke(pen, "#ffffff", 3.0)
}

pub fn draw_advice(pen: Pen, track: Track) {
  trace_track(pen, track)
  stroke(pen, "rgb(4 40 24 / 0.55)", 6.0)
  stroke(pen, "#a6f5c8", 3.0)
}

fn trace_track(pen: Pen, track: Track) {
  pen.begin_path()
  for footprint in track.footprints { pen.line_to(footprint.position.x, footprint.position.y) }
}
