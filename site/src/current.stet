// The round that's being played. Only this file can change it, and it does so in just five ways.
// Keep sound and saving out of those, since a proof can't tell that they leave a var alone.
import ./progress
import ./rules/dish { Dish }
import ./rules/griddle { ticked }
import ./rules/news { News }
import ./rules/round { Round, is_fresh }
import ./rules/shot { Shot }

pub var round = first_round()

fn first_round() -> Round { Round(progress.dish_to_resume()) }

pub fn start(dish: Dish) {
  claim is_fresh(@round, dish) and every filler in @round.fillers { filler is none }

  @round = Round(dish)
}

pub fn resume(take kept: Round) {
  claim identical(@round, old kept)

  @round = kept
}

pub fn reheat() {
  claim is_fresh(@round, old @round.dish) and @round.fillers == old @round.fillers

  @round = @round.reheated()
}

// Returns false if the flick is refused.
pub fn flick(shot: Shot) -> Bool {
  claim identical(@round.griddle.heat, old @round.griddle.heat)
  claim result == old @round.griddle.can_flick()
  claim if result { @round.attempts.last()?.shot == shot } else { identical(@round, old @round) }

  @round.flick(shot)
}

pub fn tick() -> News {
  claim identical((@round.griddle, result), ticked(old @round.griddle))

  @round.tick()
}
