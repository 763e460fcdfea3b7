// The first dishes, each of which brings in one idea.
import ./burner { Burner }
import ./curve { arc, line, spot }
import ./dish { Dish }
import ./pan { Bead, Cup, Order, Pan, Ridges }
import ./shot { Shot }
import ./vector { point }

pub const dishes: List<Dish> = [
  first_flick,
  cold_snap,
  bank_shot,
  crinkle_cut,
  two_peas,
  round_the_wok,
]

pub const first_flick = Dish {
  name: "First Flick",
  tip: "Get the drop into the cup of flour. It glides over glowing metal, and shrinks as it goes.",
  pan: Pan {
    dropper: point(150, 400),
    cups: [Cup { position: point(800, 210), order: Order { ideal: 14, leeway: 4 } }],
    burners: [
      Burner { curve: arc(250, 360, 85), reach: 105, peak: 320 },
      Burner { curve: arc(690, 250, 85), reach: 105, peak: 300 },
      Burner { curve: spot(470, 305), reach: 90, peak: 250 },
    ],
  },
  recipe: [Shot { size: 20, angle: -16, power: 70 }],
}

pub const cold_snap = Dish {
  name: "Cold Snap",
  tip: "On blue metal a drop sizzles away fast. Cross it quickly, with water to spare.",
  pan: Pan {
    dropper: point(130, 220),
    cups: [Cup { position: point(830, 390), order: Order { ideal: 14, leeway: 3 } }],
    burners: [
      Burner { curve: arc(220, 260, 80), reach: 95, peak: 330 },
      Burner { curve: arc(750, 350, 80), reach: 95, peak: 310 },
    ],
  },
  recipe: [Shot { size: 33, angle: 14, power: 85 }],
}

pub const bank_shot = Dish {
  name: "Bank Shot",
  tip: "Rims turn a drop. Follow the heat, and bounce off the far edge.",
  pan: Pan {
    dropper: point(170, 470),
    cups: [Cup { position: point(770, 440), order: Order { ideal: 16, leeway: 3 } }],
    burners: [
      Burner { curve: line(170, 470, 480, 40), reach: 95, peak: 315 },
      Burner { curve: line(480, 40, 770, 440), reach: 95, peak: 290 },
    ],
    rims: [line(480, 260, 480, 600)],
  },
  recipe: [Shot { size: 26, angle: -58, power: 85 }],
}

pub const crinkle_cut = Dish {
  name: "Crinkle Cut",
  tip: "Ridges push a gliding drop the way that they point. A slow or small drop turns more.",
  pan: Pan {
    dropper: point(140, 470),
    cups: [Cup { position: point(800, 120), order: Order { ideal: 22, leeway: 3 } }],
    burners: [
      Burner { curve: line(150, 470, 600, 470), reach: 85, peak: 310 },
      Burner { curve: spot(640, 440), reach: 150, peak: 335 },
      Burner { curve: line(680, 400, 800, 130), reach: 100, peak: 290 },
    ],
    ridges: [Ridges { left: 520, top: 340, right: 760, bottom: 550, heading: -100 }],
    rims: [line(0, 300, 480, 300), line(480, 300, 560, 0)],
  },
  recipe: [Shot { size: 29, angle: -12, power: 65 }],
}

pub const two_peas = Dish {
  name: "Two Peas",
  tip: "The flour needs more than the dropper holds. Drops that touch merge, and share their speed.",
  pan: Pan {
    dropper: point(140, 170),
    cups: [Cup { position: point(790, 430), order: Order { ideal: 48, leeway: 3 } }],
    burners: [
      Burner { curve: spot(190, 190), reach: 150, peak: 320 },
      Burner { curve: arc(470, 300, 70), reach: 100, peak: 300 },
      Burner { curve: spot(750, 415), reach: 150, peak: 320 },
    ],
    beads: [Bead { position: point(560, 338), volume: 22 }],
  },
  recipe: [Shot { size: 33, angle: 20, power: 80 }],
}

pub const round_the_wok = Dish {
  name: "Round the Wok",
  tip: "Meet a curved rim at a glance, and it carries the drop round with hardly a bump.",
  pan: Pan {
    dropper: point(330, 130),
    cups: [Cup { position: point(400, 465), order: Order { ideal: 8, leeway: 2 } }],
    burners: [
      Burner { curve: line(300, 125, 620, 115), reach: 80, peak: 320 },
      Burner { curve: arc(620, 300, 175, start: -90, sweep: 180), reach: 80, peak: 300 },
      Burner { curve: line(620, 480, 380, 470), reach: 80, peak: 280 },
    ],
    rims: [arc(620, 300, 205, start: -95, sweep: 185), line(0, 300, 600, 300)],
  },
  recipe: [Shot { size: 18, angle: -1, power: 90 }],
}
