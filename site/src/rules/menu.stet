// The dishes, in the order that they're served.
import ./dish { Dish }
import ./mains
import ./starters

pub const dishes: List<Dish> = starters.dishes + mains.dishes

pub fn position_of(dish: Dish) -> Int? { dishes.find_where(other => other.name == dish.name) }

pub fn dish_after(dish: Dish) -> Dish? { dishes.get(try position_of(dish) + 1) }
