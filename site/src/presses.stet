// What a press of a key, a mouse or a finger means. The views only pass their events on to here.
// After the two elements that hear presses, four sections say when a press began, whether it
// flicks, whether it chooses from the menu, and whose a key is.
import browser
import page { Rect }
import widgets/dialog
import widgets/shortcuts
import ./aim
import ./game
import ./keys { Move }
import ./probe
import ./rules/vector { Vector }

// The page's outermost element.
pub view Area(children: view(), ...div) {
  <div
    ...
    on.mount={guard_space()}
    on.keydown={
      key_down(event)
      obey_key(event)
    }
    on.keyup={let_go(:key(event.key))}
    on.pointerdown={
      pointer_down(event)
      end_tabbing()
    }
    on.pointerup={let_go(:pointer(event.id))}
    on.pointercancel={let_go(:pointer(event.id))}
  >
    children()
  </div>
}

// A dialog whose presses are timed. `Area` hears a press in a dialog end, but not begin.
pub view Dialog(on.close, children: view(), ...dialog) {
  <dialog.Dialog
    ...
    on.close={on.close()}
    on.keydown={key_down(event)}
    on.pointerdown={pointer_down(event)}
  >
    children()
  </dialog.Dialog>
}

// When a press began. A button is only clicked as a press ends, and a busy page hears of one late,
// so by then it may be showing something other than what the player pressed.

// `began` is in milliseconds, on the clock of `now`.
data Press { began: F64, means: Means }

// A pointer's `spot` is the part of the window in which it could press a button.
type Means = pointer(spot: Rect) | key(Text)

// A browser gives a tap to a button that's up to about this many pixels away.
const finger_reach = 16.0

type Source = pointer(id: Int) | key(Text)

var held = Map<Source, Press>()

// The press that has just begun or ended. Enter clicks as it goes down, and the rest as they lift.
var latest: Press? = none

fn now() -> F64 { window.performance.now() }

// These two give the press that begins with this event.
fn by_key(event: KeyEvent) -> Press { Press { began: event.time_stamp, means: :key(event.key) } }

fn by_pointer(event: PointerEvent) -> Press {
  claim identical(result.began, event.time_stamp)

  reach = if event.touch { finger_reach } else { 1.0 }
  (x, y) = (event.client_x - reach, event.client_y - reach)
  Press {
    began: event.time_stamp,
    means: :pointer(Rect { x, y, width: 2.0 * reach, height: 2.0 * reach }),
  }
}

fn pointer_down(event: PointerEvent) { @held[:pointer(event.id)] = by_pointer(event) }

fn key_down(event: KeyEvent) {
  if not event.repeat { @held[:key(event.key)] = by_key(event) }
  @latest = @held.get(:key(event.key))
}

fn let_go(source: Source) { @latest = @held.swap_remove(source) }

// A click that a script has made counts as a press of its own.
fn behind(click: PointerEvent) -> Press {
  is_real = browser.event_of(click.handle)?.is_trusted else false
  if @latest.take() is some(press) and is_real { press } else { by_pointer(click) }
}

// Whether a press flicks. One that began before the latest shot was over was only meant to hurry
// it.

// When the latest shot ended, whether by itself, by Reheat or by the choice of a dish.
var shot_ended = 0.0

// This only waits to be stopped.
task watch_shot {
  run while game.is_busy

  on_exit(() => @shot_ended = now())
  loop { await sleep(1h) }
}

fn may_flick(press: Press) -> Bool { game.can_flick and press.began >= @shot_ended }

// This is said apart from `may_flick`, which it checks.
spec fn is_during_shot(press: Press, is_busy: Bool, shot_ended: F64) -> Bool {
  is_busy or press.began < shot_ended
}

fn flick_or_hurry(press: Press) {
  claim if is_during_shot(press, old game.is_busy, old @shot_ended) { game.flick never called }

  if may_flick(press) { game.flick() } else { game.hurry() }
}

pub fn on_flick_button(click: PointerEvent) { flick_or_hurry(behind(click)) }

pub fn on_griddle_down(event: PointerEvent, at: Vector) {
  claim if is_during_shot(by_pointer(event), old game.is_busy, old @shot_ended) {
    aim.start_pull never called
  }

  if event.button != 0 { return }
  if may_flick(by_pointer(event)) { aim.start_pull(event.id, at) } else { game.hurry() }
}

pub fn on_griddle_up(event: PointerEvent) {
  pull = aim.pull else return
  if pull.pointer_id != event.id { return }
  if pull.is_taut() { game.flick() } else { aim.abandon_pull() }
}

// Whether a press chooses from the menu. A second press on Menu doesn't, until the menu has been
// seen.

// The look fades a dialog in for this long.
const fade_ms = 150.0

// How long the menu has to be in view before a second press on Menu may be taken for a choice.
const glance_ms = 500.0

// The press that opened the menu, and where its button was.
pub type Opening { press: Press, button: Rect }

pub fn Opening.new(click: PointerEvent, button: Rect) -> Opening {
  Opening { press: behind(click), button }
}

fn Opening.is_repeated_by(self, press: Press) -> Bool {
  match press.means {
    :pointer(spot) => spot.overlaps(@button)
    :key(key) => @press.means is :key(first) and key == first
  }
}

// The menu has one of these for as long as it's open.
pub helper menu_guard(opening: Opening) {
  var in_view_since: F64? = none

  // On a slow phone the pictures take seconds, and they're only on the screen after a whole frame.
  task come_into_view {
    _ = await Window.next_frame()
    faded_in = now() + fade_ms
    _ = await Window.next_frame()
    @in_view_since = max(faded_in, now())
  }

  pub fn is_choice(click: PointerEvent) -> Bool {
    press = behind(click)
    not opening.is_repeated_by(press)
      or (@in_view_since is some(since) and press.began >= since + glance_ms)
  }
}

// Whose a key is: the game's, or that of the button or slider which has the focus.

var listener = shortcuts.Listener()

// Whether the player is going from button to button by Tab. It starts true, since the page doesn't
// hear a Tab that brings the focus in from the browser's own bar.
var is_tabbing = true

// Whether the latest press of Space was the game's, and not a button's.
var is_space_taken = false

// A click or a closed dialog leaves the focus on a button that the player has done with.
pub fn end_tabbing() { @is_tabbing = false }

// A dialog's keys never get here.
fn obey_key(event: KeyEvent) {
  if event.key == "Tab" and not (event.ctrl or event.alt or event.meta) { @is_tabbing = true }
  if belongs_to_control(event) { return }
  if event.key == " " and not event.repeat { @is_space_taken = true }
  if @listener.press(event, keys.commands) is some(move) {
    make_move(move, event)
  } else if event.key == " " and is_focus_on("button") {
    // With Shift or Ctrl, Space is no command, but the browser would still press the button.
    event.prevent_default()
  }
}

// A slider that has the focus keeps its arrow keys. A button keeps Space if Tab led to it, or if
// it's on the card of stars.
fn belongs_to_control(event: KeyEvent) -> Bool {
  if event.key == " " {
    is_focus_on(if @is_tabbing { "button" } else { ".star-card button" })
  } else {
    event.key.starts_with("Arrow") and is_focus_on("input")
  }
}

fn is_focus_on(selector: Str) -> Bool { document.active_element?.matches(selector) else false }

fn make_move(move: Move, event: KeyEvent) {
  claim if move is not :reheat { game.reheat never called }

  if move is :turn(_) | :power(_) | :size(_) { end_tabbing() }
  match move {
    // A held Space would otherwise flick drop after drop.
    :flick => if not event.repeat { flick_or_hurry(by_key(event)) }
    :turn(degrees) => aim.turn(degrees)
    :power(change) => aim.change_power(change)
    :size(change) => aim.change_size(change)
    :abandon_pull => aim.abandon_pull()
    :reheat => game.reheat()
    :probe(way) => probe.step(way)
  }
}

// Keeps one press of Space to one job. The browser would also press any button that takes the focus
// while Space is held, or that's down when it's let go. These listen on the document, so that they
// hear the keys in a dialog too.
fn guard_space() {
  document.on_keydown(
    event => if event.key == " " {
      if event.repeat { event.prevent_default() } else { @is_space_taken = false }
    },
    capture: true,
  )
  document.on_keyup(
    event => if event.key == " " and @is_space_taken { event.prevent_default() },
    capture: true,
  )
}
