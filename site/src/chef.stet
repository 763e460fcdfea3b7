// The chef's advice, for a player who's stuck. It gives away the aim, but never the size.
import icons { Icon }
import ./current
import ./rules/pan { letter_of }
import ./rules/shot { Shot }
import ./rules/track { Track, Way, recipe_ways }

// The recipe's way to each cup, while the player has asked for it.
var advice: List<Way> = []

live is_advising = not @advice.is_empty()

// Only the way to the first cup that's still open is drawn.
pub live advice_to_draw: List<Track> =
  @advice.first_where(way => current.round.griddle.is_open(way.cup))?.tracks else []

fn toggle_advice() {
  @advice = if @is_advising { [] } else { recipe_ways(current.round.dish) }
}

pub fn drop_advice() { @advice = [] }

pub view Chef() {
  <div class="chef">
    <button class="ghost" aria-pressed={@is_advising} on.click={toggle_advice()}>
      <Icon name={icons.chef_hat}/>"Ask the chef"
    </button>
    if @is_advising {
      <p role="status">"“On a fresh griddle, I'd {advice_in_words()}”"</p>
    }
  </div>
}

fn advice_in_words() -> Text {
  dish = current.round.dish
  if not dish.pan.is_banquet() {
    return "aim {aims(dish.recipe).join(", and then ")}. The size is up to you."
  }

  steps = @advice.map(way => "{letter_of(way.cup)} by {aims(way.shots).join(" and ")}")
  "fill {steps.join(", then ")}. The sizes are up to you."
}

fn aims(shots: [Shot]) -> List<Text> { shots.map(shot => "{shot.angle}° at {shot.power}%") }
