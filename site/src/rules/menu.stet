// The dishes on the menu, each with a griddle of its own, from the easiest to the hardest.
import ./burner { Burner }
import ./curve { arc, line, spot }
import ./dish { Dish }
import ./pan { Order, Pan }
import ./shot { Shot }
import ./vector { point }

pub const dishes: List<Dish> = [first_flick, cold_snap, bank_shot]

pub fn position_of(dish: Dish) -> Int? { dishes.find_where(other => other.name == dish.name) }

pub fn dish_after(dish: Dish) -> Dish? { dishes.get(try position_of(dish) + 1) }

const first_flick = Dish {
  name: "First Flick",
  tip: "A drop glides over glowing metal, and shrinks a little as it goes.",
  pan: Pan {
    dropper: point(150, 400),
    cup: point(800, 210),
    order: Order { ideal: 14, leeway: 4 },
    burners: [
      Burner { curve: arc(250, 360, 85), reach: 105, peak: 320 },
      Burner { curve: arc(690, 250, 85), reach: 105, peak: 300 },
      Burner { curve: spot(470, 305), reach: 90, peak: 250 },
    ],
  },
  recipe: [Shot { size: 20, angle: -16, power: 70 }],
}

const cold_snap = Dish {
  name: "Cold Snap",
  tip: "On blue metal a drop sizzles away fast. Cross it quickly, with water to spare.",
  pan: Pan {
    dropper: point(130, 220),
    cup: point(830, 390),
    order: Order { ideal: 14, leeway: 3 },
    burners: [
      Burner { curve: arc(220, 260, 80), reach: 95, peak: 330 },
      Burner { curve: arc(750, 350, 80), reach: 95, peak: 310 },
    ],
  },
  recipe: [Shot { size: 33, angle: 14, power: 85 }],
}

const bank_shot = Dish {
  name: "Bank Shot",
  tip: "Rims turn a drop. Follow the heat, and bounce off the far edge.",
  pan: Pan {
    dropper: point(170, 470),
    cup: point(770, 440),
    order: Order { ideal: 16, leeway: 3 },
    burners: [
      Burner { curve: line(170, 470, 480, 40), reach: 95, peak: 315 },
      Burner { curve: line(480, 40, 770, 440), reach: 95, peak: 290 },
    ],
    rims: [line(480, 260, 480, 600)],
  },
  recipe: [Shot { size: 26, angle: -58, power: 85 }],
}
