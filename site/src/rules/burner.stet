// How the burners heat a fresh griddle.
import ./curve { Curve }
import ./heat { Celsius, Heat, coolest, glide_point, hottest }
import ./vector { Vector }

const unlit_temperature = 130.0

// The metal is at `peak` over the burner, and falls to the glide point at `reach` from it.
pub data Burner { curve: Curve, reach: F64, peak: Celsius = 310 } where peak > glide_point

pub fn heat_from(burners: [Burner]) -> Heat {
  Heat(position => {
    // Adding fourth powers blends neighbors smoothly, without doubling the heat where they meet.
    rise = burners.sum(burner => burner.rise_at(position).powi(4)).sqrt().sqrt()
    (unlit_temperature + rise + mottle(position)).round().to_int_clamped(coolest, hottest)
  })
}

fn Burner.rise_at(self, position: Vector) -> F64 {
  full_rise = F64(@peak) - unlit_temperature
  share_at_reach = (F64(glide_point) - unlit_temperature) / full_rise
  reaches = @curve.distance_to(position) / @reach
  full_rise * share_at_reach.pow(reaches * reaches)
}

// Old iron never heats evenly, so it wanders a few degrees either way.
fn mottle(position: Vector) -> F64 {
  (x, y) = (position.x, position.y)
  3.0 * (x / 37.0 + 2.0 * (y / 61.0).sin()).sin() + 2.0 * (y / 29.0 + 2.0 * (x / 83.0).cos()).sin()
}
