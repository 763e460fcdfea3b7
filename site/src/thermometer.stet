// The key to the heat map, with a reading from under the moving drop, the probe or the pointer.
import ./current
import ./game
import ./paint/heat_map { color_of }
import ./probe
import ./rules/heat { Celsius, contact_at, coolest, glide_point, hottest }
import ./rules/vector { Vector }

const swatch_degrees = 5

pub view Thermometer() {
  (place, position) = place_to_read()
  temperature = current.round.griddle.heat.under(position)
  verb = if contact_at(temperature) == :gliding { "glides" } else { "sizzles" }

  <div class="thermometer">
    <div
      class="scale"
      role="img"
      aria-label="Water sizzles on blue metal, and glides on red from {glide_point}°C"
    >
      for degrees in coolest..hottest by swatch_degrees {
        color = color_of(degrees)
        <i style.background-color="rgb({color.red} {color.green} {color.blue})"></i>
      }
      <span>"sizzles"</span>
      <span style.left="{percent_along(glide_point)}%">"glides from {glide_point}°C"</span>
      <div class="needle" style.left="{percent_along(temperature)}%"></div>
    </div>
    <p class="reading"><b>"{temperature}°C"</b> " under the {place}: water {verb}"</p>
  </div>
}

fn place_to_read() -> (Text, Vector) {
  if game.is_busy and current.round.flicked_drop() is some(drop) { return ("drop", drop.position) }
  if probe.by_keys is some(position) { return ("probe", position) }
  if probe.pointer is some(position) {
    ("pointer", position)
  } else {
    ("dropper", current.round.dish.pan.dropper)
  }
}

fn percent_along(temperature: Celsius) -> F64 {
  100.0 * F64(temperature - coolest) / F64(hottest - coolest)
}
