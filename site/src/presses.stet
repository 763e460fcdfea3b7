// Which press each click belongs to. A button is only clicked as a press ends, and a busy page
// hears of one late, so by then it may be showing something other than what the player pressed.
import browser

// `began` is in milliseconds, on the clock of `now`.
pub type Press { pub readonly began: F64 }

type Source = pointer(id: Int) | key(Text)

var held = Map<Source, Press>()

// The press that has just begun or ended. Enter clicks as it goes down, and the rest as they lift.
var latest: Press? = none

pub fn now() -> F64 { window.performance.now() }

// These give the press that begins with this event.
pub fn by_pointer(event: PointerEvent) -> Press { Press { began: event.time_stamp } }
pub fn by_key(event: KeyEvent) -> Press { Press { began: event.time_stamp } }

pub fn pointer_down(event: PointerEvent) { @held[:pointer(event.id)] = by_pointer(event) }
pub fn pointer_up(event: PointerEvent) { @latest = @held.swap_remove(:pointer(event.id)) }

pub fn key_down(event: KeyEvent) {
  if not event.repeat { @held[:key(event.key)] = by_key(event) }
  @latest = @held.get(:key(event.key))
}

pub fn key_up(event: KeyEvent) { @latest = @held.swap_remove(:key(event.key)) }

// A click that a script has made counts as a press of its own.
pub fn behind(click: PointerEvent) -> Press {
  is_real = browser.event_of(click.handle)?.is_trusted else false
  if @latest.take() is some(press) and is_real { press } else { by_pointer(click) }
}
