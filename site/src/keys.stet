// Playing from the keyboard.
import browser
import widgets/shortcuts { Command }
import ./aim
import ./game
import ./presses
import ./probe
import ./rules/vector { Vector, point }

pub type Move =
  | flick
  | turn(degrees: Int)
  | power(change: Int)
  | size(change: Int)
  | abandon_pull
  | reheat
  | probe(way: Vector)

pub const commands: List<Command<Move>> = [
  Command { id: :flick, label: "Flick, or hurry a shot along", keys: "space" },
  Command { id: :turn(-1), label: "Aim anticlockwise", keys: "left" },
  Command { id: :turn(1), label: "Aim clockwise", keys: "right" },
  Command { id: :power(1), label: "More power", keys: "up" },
  Command { id: :power(-1), label: "Less power", keys: "down" },
  Command { id: :size(1), label: "Bigger drop", keys: "w" },
  Command { id: :size(-1), label: "Smaller drop", keys: "s" },
  Command { id: :abandon_pull, label: "Give up a pull", keys: "escape" },
  Command { id: :reheat, label: "Reheat the griddle", keys: "r" },
  Command { id: :probe(point(0, -1)), label: "Probe the heat further up", keys: "i" },
  Command { id: :probe(point(-1, 0)), label: "Probe further left", keys: "j" },
  Command { id: :probe(point(0, 1)), label: "Probe further down", keys: "k" },
  Command { id: :probe(point(1, 0)), label: "Probe further right", keys: "l" },
]

var listener = shortcuts.Listener()

// Whether the player is going from button to button by Tab. It starts true, since the page doesn't
// hear a Tab that brings the focus in from the browser's own bar.
var is_tabbing = true

// Whether the latest press of Space was the game's, and not a button's.
var is_space_taken = false

// A click or a closed dialog leaves the focus on a button that the player has done with.
pub fn end_tabbing() { @is_tabbing = false }

pub fn press(event: KeyEvent) {
  if event.key == "Tab" and not (event.ctrl or event.alt or event.meta) { @is_tabbing = true }
  if belongs_to_control(event) { return }
  if event.key == " " and not event.repeat { @is_space_taken = true }
  if @listener.press(event, commands) is some(move) {
    make(move, event)
  } else if event.key == " " and is_focus_on("button") {
    // With Shift or Ctrl, Space is no command, but the browser would still press the button.
    event.prevent_default()
  }
}

fn make(move: Move, event: KeyEvent) {
  claim if move is not :reheat { game.reheat never called }

  if move is :turn(_) | :power(_) | :size(_) { end_tabbing() }
  match move {
    // A held Space would otherwise flick drop after drop.
    :flick => if not event.repeat { game.flick_or_hurry(presses.by_key(event)) }
    :turn(degrees) => aim.turn(degrees)
    :power(change) => aim.change_power(change)
    :size(change) => aim.change_size(change)
    :abandon_pull => aim.abandon_pull()
    :reheat => game.reheat()
    :probe(way) => probe.step(way)
  }
}

// A slider that has the focus keeps its arrow keys. A button keeps Space if Tab led to it, or if
// it's on the card of stars. A dialog's keys never get here.
fn belongs_to_control(event: KeyEvent) -> Bool {
  if event.key == " " {
    is_focus_on(if @is_tabbing { "button" } else { ".verdict button" })
  } else {
    event.key.starts_with("Arrow") and is_focus_on("input")
  }
}

fn is_focus_on(selector: Str) -> Bool { document.active_element?.matches(selector) else false }

// Keeps one press of Space to one job. The browser would also press any button that takes the focus
// while Space is held, or that's down when it's let go. These listen on the document, so that they
// hear the keys in a dialog too.
pub fn guard_space() {
  document.on_keydown(
    event => if event.key == " " {
      if event.repeat { event.prevent_default() } else { @is_space_taken = false }
    },
    capture: true,
  )
  document.on_keyup(
    event => if event.key == " " and @is_space_taken { event.prevent_default() },
    capture: true,
  )
}
