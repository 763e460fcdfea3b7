// The chef's advice, for a player who's stuck. It gives away the aim, but never the size.
import icons { Icon }
import ./current
import ./game

pub view Chef() {
  <div class="chef">
    <button class="ghost" aria-pressed={game.is_hinting} on.click={game.toggle_hint()}>
      <Icon name={icons.chef_hat}/>"Ask the chef"
    </button>
    if game.is_hinting {
      steps = current.round.dish.recipe.map(shot => "{shot.angle}° at {shot.power}%")
      <p role="status">
        "“On a fresh griddle, I'd aim {steps.join(", and then ")}. The size is up to you.”"
      </p>
    }
  </div>
}
