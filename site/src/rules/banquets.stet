// The banquets, in which several cups share one griddle, and each trail is left for the next shot.
import ./dish { Dish }
import ./mains { thin_crust }
import ./pan { Cup, Order, Pan }
import ./shot { Shot }
import ./vector { point }

pub const dishes: List<Dish> = [table_for_two]

const table_for_two = Dish {
  name: "Table for Two",
  tip: "Fill both cups, in any order. They share one bridge, and it isn't reheated in between.",
  pan: Pan {
    ..thin_crust.pan,
    cups: [
      Cup { position: point(680, 260), order: Order { ideal: 12, leeway: 2 } },
      thin_crust.pan.cups[0],
    ],
  },
  recipe: [Shot { size: 17, angle: -23, power: 70 }, Shot { size: 37, angle: -25, power: 70 }],
}
