// The round that's being played, and the shot that's being lined up.
import ./rules/drop { tick_seconds }
import ./rules/menu
import ./rules/round { Round }
import ./rules/shot { Shot }

const opening_shot = Shot { size: 20, angle: 0, power: 70 }

// How many times faster a shot plays when the player hurries it.
const hurry_factor = 6.0

pub var round = Round(menu.dishes[0])
pub var shot = opening_shot
var is_hurried = false

pub live is_busy = @round.griddle.is_busy()
pub live can_flick = @round.griddle.can_flick()

pub fn set_shot(take shot: Shot) { @shot = shot }

pub fn flick() {
  if @round.flick(@shot) { @is_hurried = false }
}

pub fn hurry() { @is_hurried = true }

// Starts the dish again on a fresh griddle. The aim stays, so that a near miss is easy to mend.
pub fn reheat() { @round = Round(@round.dish) }

task play {
  run while @is_busy

  var last_frame = await Window.next_frame()
  var seconds_owed = 0.0
  loop {
    now = await Window.next_frame()

    // A hidden tab gets no frames, so a long gap counts as a short one.
    seconds_owed += min(now - last_frame, 100.0) / 1000.0
      * if @is_hurried { hurry_factor } else { 1.0 }
    last_frame = now
    while seconds_owed >= tick_seconds {
      seconds_owed -= tick_seconds
      _ = @round.tick()
    }
  }
}
