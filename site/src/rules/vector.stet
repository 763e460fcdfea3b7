// A position or a velocity on the griddle, with y pointing down.
pub data Vector { x: F64 = 0.0, y: F64 = 0.0 }
pub Vector is vector

pub fn point(x: F64, y: F64) -> Vector { Vector { x, y } }

// A vector of length 1. Angles are in degrees, and turn clockwise from the right.
pub fn toward(degrees: F64) -> Vector {
  point(degrees.to_radians().cos(), degrees.to_radians().sin())
}

pub fn Vector.dot(self, other: Vector) -> F64 { @x * other.x + @y * other.y }
pub fn Vector.length(self) -> F64 { @dot(self).sqrt() }
pub fn Vector.distance_to(self, other: Vector) -> F64 { (other - self).length() }
pub fn Vector.degrees(self) -> F64 { @y.atan2(@x).to_degrees().floor_mod(360.0) }

// The same direction at another length. A vector of zero has no direction, and stays zero.
pub fn Vector.with_length(self, length: F64) -> Vector {
  own = @length()
  if own == 0.0 { self } else { self * (length / own) }
}
