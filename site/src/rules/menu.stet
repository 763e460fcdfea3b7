// The dishes, in the order that they're served.
import ./banquets
import ./dish { Dish }
import ./mains
import ./starters

pub const singles: List<Dish> = starters.dishes + mains.dishes
pub const dishes: List<Dish> = singles + banquets.dishes

pub fn position_of(dish: Dish) -> Int? { dishes.find_where(other => other.name == dish.name) }

pub fn dish_after(dish: Dish) -> Dish? { dishes.get(try position_of(dish) + 1) }
