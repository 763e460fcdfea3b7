// The shapes that burners and rims are bent into.
import ./vector { Vector, point, toward }

// An arc runs clockwise from `start`, through `sweep` degrees.
pub type Curve =
  | spot(at: Vector)
  | line(from: Vector, to: Vector)
  | arc(center: Vector, radius: F64, start: F64, sweep: F64)

pub fn spot(x: F64, y: F64) -> Curve { :spot(point(x, y)) }

pub fn line(from_x: F64, from_y: F64, to_x: F64, to_y: F64) -> Curve {
  :line(point(from_x, from_y), point(to_x, to_y))
}

pub fn arc(x: F64, y: F64, radius: F64, start: F64 = 0.0, sweep: F64 = 360.0) -> Curve {
  :arc(point(x, y), radius, start, sweep)
}

// The curve's closest point to `position`.
pub fn Curve.nearest(self, position: Vector) -> Vector {
  match self {
    :spot(at) => at
    :line(from, to) => {
      along = to - from
      from + along * ((position - from).dot(along) / along.dot(along)).clamp(0.0, 1.0)
    }
    :arc(center, radius, start, sweep) => {
      // Measured from the arc's middle, an angle that's off the arc clamps to the nearer end.
      middle = start + sweep / 2.0
      turn = ((position - center).degrees() - middle + 180.0).floor_mod(360.0) - 180.0
      center + toward(middle + turn.clamp(-sweep / 2.0, sweep / 2.0)) * radius
    }
  }
}

pub fn Curve.distance_to(self, position: Vector) -> F64 { @nearest(position).distance_to(position) }
