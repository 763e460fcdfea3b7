// The player's stars, which the browser keeps from one visit to the next.
import ./rules/dish { Dish }
import ./rules/menu
import ./rules/round { Round }
import ./rules/score { Stars, most_stars }
import ./saves

pub const stars_on_offer = menu.dishes.size * most_stars
pub live stars_earned = menu.dishes.sum(dish => stars_for(dish))

pub fn stars_for(dish: Dish) -> Stars { saves.scorebook.stars_for(dish.name) }

// Saves the round's stars, if it's won and they're better than its dish had. A special is soon
// forgotten, so its stars aren't kept.
pub fn record(round: Round) {
  review = score.review(round) else return
  if menu.position_of(round.dish) is none { return }
  saves.record_stars(round.dish.name, review.stars())
}

// The first dish that has yet to be made, or the first of all if there's none.
pub fn dish_to_resume() -> Dish {
  menu.dishes.first_where(dish => stars_for(dish) == 0) else menu.dishes[0]
}
