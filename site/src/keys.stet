// Playing from the keyboard.
import browser
import widgets/shortcuts { Command }
import ./aim
import ./game

pub type Move =
  | flick
  | turn(degrees: Int)
  | power(change: Int)
  | size(change: Int)
  | abandon_pull
  | reheat

pub const commands: List<Command<Move>> = [
  Command { id: :flick, label: "Flick, or hurry a shot along", keys: "space" },
  Command { id: :turn(-1), label: "Aim anticlockwise", keys: "left" },
  Command { id: :turn(1), label: "Aim clockwise", keys: "right" },
  Command { id: :power(1), label: "More power", keys: "up" },
  Command { id: :power(-1), label: "Less power", keys: "down" },
  Command { id: :size(1), label: "Bigger drop", keys: "w" },
  Command { id: :size(-1), label: "Smaller drop", keys: "s" },
  Command { id: :abandon_pull, label: "Give up a pull", keys: "escape" },
  Command { id: :reheat, label: "Reheat the griddle", keys: "r" },
]

var listener = shortcuts.Listener()

pub fn press(event: KeyEvent) {
  if belongs_to_control(event) { return }
  match @listener.press(event, commands) else return {
    // A held Space would otherwise flick drop after drop.
    :flick => if not event.repeat { game.flick_or_hurry() }
    :turn(degrees) => aim.set_angle(aim.shot.angle + degrees)
    :power(change) => aim.set_power(aim.shot.power + change)
    :size(change) => aim.set_size(aim.shot.size + change)
    :abandon_pull => aim.abandon_pull()
    :reheat => game.reheat()
  }
}

// A slider that has the focus keeps its arrow keys, and a button keeps Space.
fn belongs_to_control(event: KeyEvent) -> Bool {
  focused = document.active_element else return false
  if event.key == " " {
    focused.matches("button")
  } else {
    event.key.starts_with("Arrow") and focused.matches("input")
  }
}
