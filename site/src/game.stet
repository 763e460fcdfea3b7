// The round that's being played.
import ./rules/griddle { Griddle }
import ./rules/menu

pub var dish = menu.dishes[0]
pub var griddle = Griddle(@dish.pan)
