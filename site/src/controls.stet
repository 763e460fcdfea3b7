// The sliders and buttons that line up a shot and take it.
import icons { Icon }
import ./aim
import ./game
import ./presses
import ./rules/shot { full_power, largest_size, least_power, smallest_size }

pub view Controls() {
  shot = aim.shot

  <section class="controls" aria-label="Your shot">
    <Dial
      label="Size"
      unit=""
      low={smallest_size}
      high={largest_size}
      setting={shot.size}
      on.turn={aim.set_size(value)}
    />
    <Dial
      label="Aim"
      unit="°"
      low={-180}
      high={180}
      setting={shot.angle}
      on.turn={aim.set_angle(value)}
    />
    <Dial
      label="Power"
      unit="%"
      low={least_power}
      high={full_power}
      setting={shot.power}
      on.turn={aim.set_power(value)}
    />
    <div class="buttons">
      <button
        class="primary"
        disabled={not game.can_flick and not game.is_busy}
        on.click={presses.on_flick_button(event)}
      >
        if game.is_busy {
          <Icon name={icons.fast_forward}/>"Hurry"
        } else {
          <Icon name={icons.droplet}/>"Flick"
        }
      </button>
      <Reheat/>
    </div>
  </section>
}

// This is a view of its own so that app.stet can let it reheat, and none of the other controls.
pub view Reheat() {
  <button on.click={game.reheat()}><Icon name={icons.flame}/>"Reheat"</button>
}

view Dial(label: Str, unit: Str, low: Int, high: Int, setting: Int, on.turn: Int) {
  <div class="dial">
    <span aria-hidden="true">{label}</span>
    <input
      type="range"
      aria-label={label}
      min={low}
      max={high}
      value={setting}
      on.input={on.turn(value)}
    />
    <b aria-hidden="true">"{setting}{unit}"</b>
  </div>
}
