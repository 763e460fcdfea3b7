// Which press each click belongs to. A button is only clicked as a press ends, and a busy page
// hears of one late, so by then it may be showing something other than what the player pressed.
import browser
import page { Rect }

// `began` is in milliseconds, on the clock of `now`.
pub type Press { pub readonly began: F64, pub readonly means: Means }

// A pointer's `spot` is the part of the window in which it could press a button.
pub type Means = pointer(spot: Rect) | key(Text)

// A browser gives a tap to a button that's up to about this many pixels away.
const finger_reach = 16.0

type Source = pointer(id: Int) | key(Text)

var held = Map<Source, Press>()

// The press that has just begun or ended. Enter clicks as it goes down, and the rest as they lift.
var latest: Press? = none

pub fn now() -> F64 { window.performance.now() }

// These give the press that begins with this event.
pub fn by_key(event: KeyEvent) -> Press {
  Press { began: event.time_stamp, means: :key(event.key) }
}

pub fn by_pointer(event: PointerEvent) -> Press {
  reach = if event.touch { finger_reach } else { 1.0 }
  (x, y) = (event.client_x - reach, event.client_y - reach)
  Press {
    began: event.time_stamp,
    means: :pointer(Rect { x, y, width: 2.0 * reach, height: 2.0 * reach }),
  }
}

pub fn pointer_down(event: PointerEvent) { @held[:pointer(event.id)] = by_pointer(event) }
pub fn pointer_up(event: PointerEvent) { @latest = @held.swap_remove(:pointer(event.id)) }

pub fn key_down(event: KeyEvent) {
  if not event.repeat { @held[:key(event.key)] = by_key(event) }
  @latest = @held.get(:key(event.key))
}

pub fn key_up(event: KeyEvent) { @latest = @held.swap_remove(:key(event.key)) }

// A click that a script has made counts as a press of its own.
pub fn behind(click: PointerEvent) -> Press {
  is_real = browser.event_of(click.handle)?.is_trusted else false
  if @latest.take() is some(press) and is_real { press } else { by_pointer(click) }
}
