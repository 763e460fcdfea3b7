// The player's stars, which the browser keeps from one visit to the next.
import json
import storage
import ./backup
import ./rules/dish { Dish }
import ./rules/menu
import ./rules/score { Scorebook, Stars, most_stars }

const storage_key = "scorebook"

live scorebook = storage.slot(storage_key, Scorebook(), from_text: score.read)

pub const stars_on_offer = menu.dishes.size * most_stars
pub live stars_earned = menu.dishes.sum(dish => stars_for(dish))

pub fn stars_for(dish: Dish) -> Stars { @scorebook.value.stars_for(dish.name) }

// A special is soon forgotten, so its stars aren't kept.
pub fn record(dish: Dish, stars: Stars) {
  if menu.position_of(dish) is none { return }
  @scorebook.change(book => book.record(dish.name, stars))
}

// After a force quit, either the book or its backup may have stars that the other lacks. So each is
// given the other's, and neither is ever just replaced.
task back_up {
  restart on @scorebook.value

  text = await backup.read(storage_key) catch _ { return }
  backed_up = score.read(text else "") else Scorebook()
  both = @scorebook.value.with_best_of(backed_up)
  if both != @scorebook.value { @scorebook.change(book => book = book.with_best_of(both)) }
  if both != backed_up { await backup.write(storage_key, json.encode(both)) }
}

// The first dish that has yet to be made, or the first of all if there's none.
pub fn dish_to_resume() -> Dish {
  menu.dishes.first_where(dish => stars_for(dish) == 0) else menu.dishes[0]
}
