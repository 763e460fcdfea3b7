// The canvas that the griddle is drawn on, and the gestures that it takes.
import browser
import ./aim
import ./chef
import ./current
import ./effects
import ./game
import ./paint/brush { Pen }
import ./paint/cup { Lift }
import ./paint/frame { Frame }
import ./paint/scene
import ./presses
import ./probe
import ./progress
import ./rules/vector { Vector, point }
import ./star_card { StarCard }
import ./thermometer { Thermometer }

// How far a wheel has to turn to change the drop by one unit. A trackpad sends many small turns.
const wheel_per_unit = 50.0

var wheel_turned = 0.0

pub view Stage(is_behind_dialog: Bool) {
  <div class="stove">
    <div class="griddle">
      <canvas
        role="img"
        aria-label="The griddle"
        on.mount={await animate(element)}
        on.pointerdown={presses.on_griddle_down(event, on_griddle(event))}
        on.pointermove={follow(event)}
        on.pointerleave={probe.lose_pointer()}
        on.pointerup={presses.on_griddle_up(event)}
        on.pointercancel={aim.abandon_pull()}
        on.contextmenu={aim.abandon_pull()}
        on.wheel={turn_wheel(event)}
      ></canvas>
      // The card takes the focus as it appears, which it can't do behind a dialog.
      if not is_behind_dialog and game.review is some(review) { <StarCard review={review}/> }
    </div>
    <div class="ledge">
      if is_newcomer() {
        <p class="coach">"Pull back anywhere on the griddle, and let go."</p>
      }
    </div>
    <Thermometer/>
  </div>
}

fn is_newcomer() -> Bool {
  progress.stars_earned == 0 and current.round.track.footprints.is_empty()
}

fn on_griddle(event: PointerEvent) -> Vector {
  Frame { width: event.width, height: event.height }.to_griddle(point(event.x, event.y))
}

fn follow(event: PointerEvent) {
  position = on_griddle(event)
  probe.follow_pointer(position)
  aim.move_pull(event.id, position)
}

fn turn_wheel(event: PointerEvent) {
  // With Ctrl, the wheel is the browser's zoom.
  if event.ctrl { return }
  event.prevent_default()
  @wheel_turned += event.dy
  if @wheel_turned.abs() < wheel_per_unit { return }
  aim.change_size(if @wheel_turned < 0.0 { 1 } else { -1 })
  @wheel_turned = 0.0
}

fn animate(canvas: HTMLCanvasElement) {
  pen = canvas.get_context("2d") else return
  var last_frame = await Window.next_frame()
  loop {
    now = await Window.next_frame()
    effects.drift((now - last_frame) / 1000.0)
    last_frame = now
    fit_to_screen(canvas)
    frame.prepare(pen)
    draw(pen, now / 1000.0, Frame {
      width: F64(canvas.client_width),
      height: F64(canvas.client_height),
    })
  }
}

// For someone who has asked for less motion, only the drops move.
fn draw(pen: Pen, seconds: F64, on_screen: Frame) {
  claim before scene.draw(_, round, _, _, _, _) { identical(round, current.round) }
  claim scene.draw called

  is_calm = Window.matches_media("(prefers-reduced-motion)")
  aiming = scene.Aiming {
    shot: aim.shot,
    guide: game.guide,
    pull: aim.pull,
    advice: chef.advice_to_draw,
    probe: probe.by_keys,
  }

  lifts = effects.lifts.map(lift => if is_calm { Lift { cup: lift.cup } } else { lift })
  scene.draw(pen, current.round, aiming, lifts, if is_calm { 0.0 } else { seconds }, on_screen)
  if not is_calm { effects.air.draw(pen) }
}

// Gives the canvas a pixel for each of the screen's.
fn fit_to_screen(canvas: HTMLCanvasElement) {
  (width, height) = (in_device_pixels(canvas.client_width), in_device_pixels(canvas.client_height))
  if canvas.width != width { canvas.width = width }
  if canvas.height != height { canvas.height = height }
}

fn in_device_pixels(length: Int) -> Int {
  (F64(length) * window.device_pixel_ratio).round().to_int_clamped(1, 8000)
}
