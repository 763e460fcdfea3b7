// The slingshot gesture: pull back from anywhere, and the drop goes the other way.
import ./shot { Shot, angle_of, full_power, least_power }
import ./vector { Vector }

// A pull that's shorter than this is a click, or a change of mind.
const slack = 16.0
const length_per_power = 1.7

pub data Pull { pointer_id: Int, anchor: Vector, hand: Vector }

pub fn Pull.is_taut(self) -> Bool { @anchor.distance_to(@hand) >= slack }

// The shot with its aim and power taken from the pull, unless that's slack.
pub fn Pull.applied_to(self, shot: Shot) -> Shot {
  claim result.size == shot.size

  if not @is_taut() { return shot }
  reach = @anchor - @hand
  Shot {
    size: shot.size,
    angle: angle_of(reach),
    power: (reach.length() / length_per_power).round().to_int_clamped(least_power, full_power),
  }
}
