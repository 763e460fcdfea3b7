// One puzzle: a griddle, a word of advice, and a way to solve it.
import ./griddle { Griddle }
import ./pan { Pan }
import ./shot { Shot }

// The recipe is the chef's own solution, which gives every cup its ideal amount of water.
pub data Dish { name: Text, tip: Text, pan: Pan, recipe: List<Shot> }

// How many flicks the dish should take.
pub fn Dish.par(self) -> Int { @recipe.size }

// The griddle as it stands once these shots have played out on a fresh one.
pub fn Dish.after(self, shots: [Shot]) -> Griddle {
  claim terminates

  var griddle = Griddle(@pan)
  for shot in shots {
    griddle.flick(shot)
    griddle.play_out()
  }

  griddle
}
