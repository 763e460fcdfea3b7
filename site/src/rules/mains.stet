// The later dishes, which put the ideas together.
import ./burner { Burner }
import ./curve { arc, line, spot }
import ./dish { Dish }
import ./pan { Bead, Cup, Order, Pan, Ridges }
import ./shot { Shot }
import ./vector { point }

pub const dishes: List<Dish> = [
  thin_crust,
  just_a_pinch,
  second_helping,
  cinnamon_swirl,
  back_burner,
  full_breakfast,
]

pub const thin_crust = Dish {
  name: "Thin Crust",
  tip: "This bridge is barely hot enough, and every passage cools it. Reheat if you wear it through.",
  pan: Pan {
    dropper: point(110, 480),
    cups: [Cup { position: point(850, 130), order: Order { ideal: 30, leeway: 1 } }],
    burners: [
      Burner { curve: spot(110, 480), reach: 95, peak: 330 },
      Burner { curve: line(150, 461, 810, 149), reach: 36, peak: 214 },
      Burner { curve: spot(850, 130), reach: 85, peak: 300 },
    ],
    rims: [line(440, 190, 466, 258), line(502, 348, 530, 420)],
  },
  recipe: [Shot { size: 37, angle: -25, power: 70 }],
}

pub const just_a_pinch = Dish {
  name: "Just a Pinch",
  tip: "Even the smallest drop is too much by the short way. Go the long way, and boil some off.",
  pan: Pan {
    dropper: point(380, 380),
    cups: [Cup { position: point(560, 380), order: Order { ideal: 3, leeway: 1 } }],
    burners: [
      Burner { curve: line(360, 380, 580, 380), reach: 150, peak: 330 },
      Burner { curve: arc(470, 380, 250, start: 215, sweep: 110), reach: 50, peak: 260 },
    ],
    rims: [arc(470, 380, 290, start: 200, sweep: 140)],
  },
  recipe: [Shot { size: 8, angle: -42, power: 90 }],
}

pub const second_helping = Dish {
  name: "Second Helping",
  tip: "No beads here, so make your own. Park one drop on hot metal, and hit it with the next.",
  pan: Pan {
    dropper: point(140, 300),
    cups: [Cup { position: point(820, 300), order: Order { ideal: 55, leeway: 3 } }],
    burners: [
      Burner { curve: spot(170, 300), reach: 160, peak: 320 },
      Burner { curve: spot(440, 300), reach: 70, peak: 240 },
      Burner { curve: spot(700, 300), reach: 190, peak: 335 },
    ],
    rims: [arc(440, 90, 130, start: 30, sweep: 120), arc(440, 510, 130, start: 210, sweep: 120)],
  },
  recipe: [Shot { size: 35, angle: 0, power: 55 }, Shot { size: 39, angle: -1, power: 95 }],
}

pub const cinnamon_swirl = Dish {
  name: "Cinnamon Swirl",
  tip: "Ridges can take a drop further than any flick. It's a long way in, so pack plenty of water.",
  pan: Pan {
    dropper: point(130, 530),
    cups: [Cup { position: point(470, 325), order: Order { ideal: 12, leeway: 2 } }],
    burners: [
      Burner { curve: line(130, 530, 480, 550), reach: 60, peak: 320 },
      Burner { curve: arc(480, 310, 262, start: -90, sweep: 180), reach: 48, peak: 300 },
      Burner { curve: arc(480, 245, 200, start: 90, sweep: 180), reach: 45, peak: 280 },
      Burner { curve: arc(480, 300, 145, start: -90, sweep: 180), reach: 42, peak: 300 },
      Burner { curve: arc(480, 245, 90, start: 90, sweep: 180), reach: 42, peak: 330 },
    ],
    ridges: [
      Ridges { left: 330, top: 510, right: 500, bottom: 590, heading: 0 },
      Ridges { left: 390, top: 28, right: 570, bottom: 95, heading: 180 },
      Ridges { left: 400, top: 400, right: 560, bottom: 462, heading: 0 },
    ],
    rims: [
      arc(480, 310, 290, start: -90, sweep: 180),
      arc(480, 245, 225, start: 90, sweep: 180),
      arc(480, 300, 170, start: -90, sweep: 180),
      arc(480, 245, 115, start: 90, sweep: 180),
    ],
  },
  recipe: [Shot { size: 36, angle: 0, power: 70 }],
}

pub const back_burner = Dish {
  name: "Back Burner",
  tip: "The cup faces the wall. Let the ridges bring the drop back in.",
  pan: Pan {
    dropper: point(130, 300),
    cups: [Cup { position: point(590, 300), order: Order { ideal: 14, leeway: 2 } }],
    burners: [
      Burner { curve: spot(150, 300), reach: 130, peak: 320 },
      Burner { curve: line(230, 250, 480, 110), reach: 60, peak: 250 },
      Burner { curve: line(230, 350, 400, 450), reach: 50, peak: 230 },
      Burner { curve: arc(700, 300, 130), reach: 135, peak: 315 },
    ],
    ridges: [Ridges { left: 720, top: 200, right: 900, bottom: 400, heading: 180 }],
    rims: [arc(590, 300, 80, start: 80, sweep: 200), arc(700, 300, 240, start: -100, sweep: 200)],
  },
  recipe: [Shot { size: 25, angle: -19, power: 70 }],
}

pub const full_breakfast = Dish {
  name: "Full Breakfast",
  tip: "Gather every bead on the way round. Each one slows the drop, and the ridges make it up.",
  pan: Pan {
    dropper: point(130, 110),
    cups: [Cup { position: point(190, 505), order: Order { ideal: 45, leeway: 3 } }],
    burners: [
      Burner { curve: line(130, 110, 680, 105), reach: 75, peak: 320 },
      Burner { curve: arc(680, 300, 195, start: -90, sweep: 180), reach: 80, peak: 300 },
      Burner { curve: line(680, 500, 450, 500), reach: 75, peak: 290 },
      Burner { curve: spot(230, 490), reach: 125, peak: 320 },
    ],
    ridges: [
      Ridges { left: 450, top: 50, right: 670, bottom: 160, heading: 0 },
      Ridges { left: 790, top: 340, right: 880, bottom: 430, heading: 115 },
      Ridges { left: 430, top: 450, right: 620, bottom: 560, heading: 180 },
    ],
    rims: [arc(680, 300, 235, start: -90, sweep: 180), line(0, 300, 620, 300)],
    beads: [
      Bead { position: point(380, 100), volume: 10 },
      Bead { position: point(890, 300), volume: 12 },
      Bead { position: point(660, 510), volume: 14 },
    ],
  },
  recipe: [Shot { size: 29, angle: -1, power: 75 }],
}
