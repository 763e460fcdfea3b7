// The chef's advice, for a player who's stuck. It gives away the aim, but never the size.
import icons { Icon }
import ./current
import ./game
import ./rules/pan { letter_of }
import ./rules/shot { Shot }

pub view Chef() {
  <div class="chef">
    <button class="ghost" aria-pressed={game.is_hinting} on.click={game.toggle_hint()}>
      <Icon name={icons.chef_hat}/>"Ask the chef"
    </button>
    if game.is_hinting { <p role="status">"“On a fresh griddle, I'd {advice()}”"</p> }
  </div>
}

fn advice() -> Text {
  dish = current.round.dish
  if not dish.pan.is_banquet() {
    return "aim {aims(dish.recipe).join(", and then ")}. The size is up to you."
  }

  steps = game.ways.map(way => "{letter_of(way.cup)} by {aims(way.shots).join(" and ")}")
  "fill {steps.join(", then ")}. The sizes are up to you."
}

fn aims(shots: [Shot]) -> List<Text> { shots.map(shot => "{shot.angle}° at {shot.power}%") }
