// What the player chooses for one flick. It's all whole numbers, so a shot can be repeated exactly.
import json { Json }
import ./vector { Vector, toward }

pub const smallest_size = 8
pub const largest_size = 40
pub const least_power = 10
pub const full_power = 100

const speed_per_power = 7.0

pub type DropSize = Int where smallest_size <= it <= largest_size
pub type Power = Int where least_power <= it <= full_power

// Degrees clockwise from the right.
pub type Angle = Int where -180 <= it <= 180

pub data Shot { size: DropSize, angle: Angle, power: Power }
pub Shot is Json

pub fn Shot.velocity(self) -> Vector { toward(F64(@angle)) * (F64(@power) * speed_per_power) }

pub fn angle_of(way: Vector) -> Angle {
  way.y.atan2(way.x).to_degrees().round().to_int_clamped(-180, 180)
}
