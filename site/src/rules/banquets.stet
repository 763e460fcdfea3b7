// The banquets, in which several cups share one griddle, and each trail is left for the next shot.
import ./burner { Burner }
import ./curve { arc, line, spot }
import ./dish { Dish }
import ./mains { thin_crust }
import ./pan { Bead, Cup, Order, Pan, Ridges }
import ./shot { Shot }
import ./vector { point }

pub const dishes: List<Dish> = [table_for_two, carving_fork, lazy_susan, harvest_feast]

pub const table_for_two = Dish {
  name: "Table for Two",
  tip: "Fill both cups, in any order. They share one bridge, and it isn't reheated in between.",
  pan: Pan {
    ..thin_crust.pan,
    cups: [
      Cup { position: point(680, 260), order: Order { ideal: 12, leeway: 2 } },
      thin_crust.pan.cups[0],
    ],
  },
  recipe: [Shot { size: 17, angle: -23, power: 70 }, Shot { size: 37, angle: -25, power: 70 }],
}

pub const carving_fork = Dish {
  name: "Carving Fork",
  tip: "Two cups share the fork's thin handle. A small drop wears it less than a big one.",
  pan: Pan {
    dropper: point(110, 440),
    cups: [
      Cup { position: point(660, 90), order: Order { ideal: 10, leeway: 3 } },
      Cup { position: point(850, 170), order: Order { ideal: 24, leeway: 3 } },
      Cup { position: point(800, 510), order: Order { ideal: 17, leeway: 3 } },
    ],
    burners: [
      Burner { curve: spot(110, 440), reach: 85, peak: 325 },
      Burner { curve: line(170, 424, 440, 352), reach: 26, peak: 210 },
      Burner { curve: spot(540, 310), reach: 105, peak: 300 },
      Burner { curve: line(600, 220, 660, 90), reach: 55, peak: 280 },
      Burner { curve: line(640, 270, 850, 170), reach: 50, peak: 285 },
      Burner { curve: line(150, 445, 250, 455), reach: 30, peak: 240 },
      Burner { curve: line(400, 470, 800, 510), reach: 42, peak: 265 },
      Burner { curve: spot(800, 510), reach: 70, peak: 290 },
    ],
    ridges: [Ridges { left: 460, top: 240, right: 610, bottom: 390, heading: -90 }],
  },
  recipe: [
    Shot { size: 16, angle: -17, power: 65 },
    Shot { size: 31, angle: -13, power: 95 },
    Shot { size: 26, angle: 5, power: 90 },
  ],
}

pub const lazy_susan = Dish {
  name: "Lazy Susan",
  tip: "Go round once each way, on metal that's barely hot. The bead shrinks with every flick.",
  pan: Pan {
    dropper: point(100, 300),
    cups: [
      Cup { position: point(420, 475), order: Order { ideal: 9, leeway: 2 } },
      Cup { position: point(420, 125), order: Order { ideal: 20, leeway: 2 } },
      Cup { position: point(740, 245), order: Order { ideal: 49, leeway: 2 } },
    ],
    burners: [
      Burner { curve: spot(100, 300), reach: 95, peak: 325 },
      Burner { curve: line(150, 287, 640, 145), reach: 36, peak: 265 },
      Burner { curve: line(150, 313, 640, 455), reach: 36, peak: 265 },
      Burner { curve: arc(690, 300, 172, start: -72, sweep: 144), reach: 40, peak: 212 },
      Burner { curve: line(670, 472, 420, 480), reach: 55, peak: 290 },
      Burner { curve: line(670, 128, 420, 120), reach: 55, peak: 290 },
      Burner { curve: line(490, 266, 740, 245), reach: 42, peak: 300 },
    ],
    rims: [
      arc(690, 300, 190, start: -91, sweep: 182),
      arc(420, 475, 62, start: 130, sweep: 115),
      arc(420, 125, 62, start: 115, sweep: 115),
    ],
    beads: [Bead { position: point(600, 257), volume: 28 }],
  },
  recipe: [
    Shot { size: 22, angle: -15, power: 100 },
    Shot { size: 33, angle: 15, power: 100 },
    Shot { size: 38, angle: -5, power: 100 },
  ],
}

pub const harvest_feast = Dish {
  name: "Harvest Feast",
  tip: "One cup stands in another's way, and one needs two drops. Mind where the trails cross.",
  pan: Pan {
    dropper: point(110, 220),
    cups: [
      Cup { position: point(690, 290), order: Order { ideal: 6, leeway: 1 } },
      Cup { position: point(610, 425), order: Order { ideal: 13, leeway: 2 } },
      Cup { position: point(190, 440), order: Order { ideal: 21, leeway: 2 } },
      Cup { position: point(520, 535), order: Order { ideal: 53, leeway: 2 } },
    ],
    burners: [
      Burner { curve: spot(110, 220), reach: 95, peak: 325 },
      Burner { curve: line(180, 200, 380, 140), reach: 50, peak: 232 },
      Burner { curve: spot(480, 125), reach: 95, peak: 270 },
      Burner { curve: line(570, 190, 690, 290), reach: 50, peak: 280 },
      Burner { curve: line(600, 95, 690, 85), reach: 50, peak: 290 },
      Burner { curve: arc(690, 255, 175, start: -90, sweep: 180), reach: 50, peak: 290 },
      Burner { curve: line(690, 432, 590, 432), reach: 50, peak: 290 },
      Burner { curve: line(510, 432, 280, 435), reach: 45, peak: 212 },
      Burner { curve: spot(190, 440), reach: 70, peak: 290 },
      Burner { curve: line(150, 250, 280, 350), reach: 45, peak: 260 },
      Burner { curve: line(465, 495, 520, 535), reach: 45, peak: 300 },
    ],
    ridges: [Ridges { left: 400, top: 50, right: 560, bottom: 200, heading: 50 }],
    rims: [
      arc(690, 255, 195, start: -100, sweep: 190),
      line(0, 340, 240, 375),
      line(390, 245, 450, 365),
    ],
  },
  recipe: [
    Shot { size: 12, angle: -18, power: 45 },
    Shot { size: 24, angle: -20, power: 80 },
    Shot { size: 36, angle: -16, power: 100 },
    Shot { size: 34, angle: 37, power: 40 },
    Shot { size: 36, angle: 37, power: 100 },
  ],
}
