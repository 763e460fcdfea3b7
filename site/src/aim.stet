// The shot that's being lined up.
import ./current
import ./rules/pull { Pull }
import ./rules/shot { Shot, full_power, largest_size, least_power, smallest_size }
import ./rules/vector { Vector }
import ./saves

const opening_shot = Shot { size: 20, angle: 0, power: 70 }

// A pull only changes this once it's let go, so one that's abandoned leaves no trace.
pub var chosen = opening_shot
pub var pull: Pull? = none

pub live shot = @pull?.applied_to(@chosen) else @chosen

fn choose(next: Shot) {
  @chosen = next
  saves.keep_round(current.round, next)
}

pub fn set_size(size: Int) {
  choose(Shot { ..@chosen, size: size.clamp(smallest_size, largest_size) })
}

pub fn set_power(power: Int) {
  choose(Shot { ..@chosen, power: power.clamp(least_power, full_power) })
}

// An angle past either end comes round from the other.
pub fn set_angle(angle: Int) {
  turned = if angle.abs() <= 180 { angle } else { (angle + 180).floor_mod(360) - 180 }
  choose(Shot { ..@chosen, angle: turned })
}

// These start from what was chosen, and not from `shot`, which may be a pull's.
pub fn change_size(change: Int) { set_size(@chosen.size + change) }
pub fn change_power(change: Int) { set_power(@chosen.power + change) }
pub fn turn(degrees: Int) { set_angle(@chosen.angle + degrees) }

pub fn set_shot(next: Shot) {
  choose(next)
  @pull = none
}

// Sets the dials for a round that's starting or coming back. It isn't the player's choice of shot.
pub fn reset(to: Shot = opening_shot) {
  @chosen = to
  @pull = none
}

// A second finger leaves the first one's pull alone.
pub fn start_pull(pointer_id: Int, at: Vector) {
  if @pull is some(pull) and pull.pointer_id != pointer_id { return }
  @pull = Pull { pointer_id, anchor: at, hand: at }
}

pub fn move_pull(pointer_id: Int, to: Vector) {
  if edit @pull is some(pull) and pull.pointer_id == pointer_id { pull.hand = to }
}

pub fn abandon_pull() { @pull = none }

// Ends any pull, and keeps the shot that it had lined up.
pub fn let_go() -> Shot {
  @chosen = @shot
  @pull = none
  @chosen
}

// A button that's let go in another window may never be reported.
task abandon_pull_on_blur {
  loop {
    await Window.wait_for(["blur"])
    abandon_pull()
  }
}
