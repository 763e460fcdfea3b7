// Invents a dish from a number. It takes a shot among some random rims and ridges, lights burners
// along the drop's track, and puts the cup near the end.
import random { Rng }
import ./burner { Burner }
import ./curve { Curve }
import ./dish { Dish }
import ./griddle { Griddle }
import ./heat { height, width }
import ./pan { Cup, Order, Pan, Ridges, cup_radius }
import ./shot { Shot, angle_of }
import ./track { Footprint, foresee }
import ./vector { Vector, point, toward }

// Specials are numbered from 1 to this.
pub const count = 9999

const name_start = "Special No. "

const most_drafts = 1000
const longest_shot_ticks = 900

// While a dish is being drafted, its cup waits off the griddle.
const nowhere = point(-500, -500)
const hot_all_over = Burner { curve: :spot(point(width, height) / 2.0), reach: 2000 }

// Returns none if no draft turns out well.
pub fn invent(number: Int) -> Dish? {
  claim if result is some(dish) { dish.after(dish.recipe).is_ideal() }
  claim if result is some(dish) { dish.name == "{name_start}{number}" }

  var rng = random.new(number)
  for _ in 0..most_drafts {
    (pan, shot) = draft(edit rng) else continue
    dish = Dish {
      name: "{name_start}{number}",
      tip: "The chef has just made this one up, and has checked that it can be done.",
      pan,
      recipe: [shot],
    }

    if is_forgiving(dish) and dish.after(dish.recipe).is_ideal() { return dish }
  }

  none
}

// The special that has just this name, if any has.
pub fn named(name: Str) -> Dish? {
  claim if result is some(dish) { dish.name == name }

  number = try name.strip_prefix(name_start)?.to_int()
  if not (1 <= number <= count) or name != "{name_start}{number}" { return none }
  invent(number)
}

fn is_forgiving(dish: Dish) -> Bool {
  shot = dish.recipe[0]
  [-1, 1].all(error => dish.after([Shot { ..shot, angle: shot.angle + error }]).is_won())
}

fn draft(edit rng: Rng) -> (Pan, Shot)? {
  var pan = try furnish(edit rng)
  shot = shot_toward_ridges(pan, edit rng)
  footprints = foresee(Griddle(pan), shot, longest_shot_ticks).footprints

  // Toward the end the drop is too slow to cross a cool patch, so the cup comes before that.
  end = try footprints[..footprints.size * 4 / 5].find_last_where(
    footprint => suits_cup(footprint.position, pan, shot)
  )
  route = footprints[..end + 1]
  pan.cups[0].position = route[end].position
  pan.burners = burners_along(route, edit rng)
  pan.cups[0].order = Order { ideal: try arriving_volume(pan, shot), leeway: 2 }
  (pan, shot)
}

fn shot_toward_ridges(pan: Pan, edit rng: Rng) -> Shot {
  way = pan.ridges[0].center() - pan.dropper
  Shot {
    size: rng.between(24, 38),
    angle: angle_of(way) + rng.between(-10, 10),
    power: rng.between(75, 95),
  }
}

// A griddle that's hot all over, with a patch of ridges and two rims that leave each other room.
fn furnish(edit rng: Rng) -> Pan? {
  dropper = point(between(edit rng, 110, 200), between(edit rng, 120, 480))
  patch = random_place(edit rng)
  rims: List<Curve> = [random_rim(edit rng), random_rim(edit rng)]
  if rims.any(rim => rim.distance_to(patch) < 130.0 or rim.distance_to(dropper) < 100.0) {
    return none
  }

  // Ridges that pointed at a rim could pin a drop against it.
  heading = (point(width, height) / 2.0 - patch).degrees() + between(edit rng, -70, 70)
  if rims.any(rim => rim.distance_to(patch + toward(heading) * 160.0) < 90.0) { return none }

  ridges = Ridges {
    left: patch.x - 70.0,
    top: patch.y - 70.0,
    right: patch.x + 70.0,
    bottom: patch.y + 70.0,
    heading,
  }

  Pan {
    dropper,
    cups: [Cup { position: nowhere, order: Order { ideal: 1, leeway: 0 } }],
    burners: [hot_all_over],
    ridges: [ridges],
    rims,
  }
}

fn between(edit rng: Rng, low: F64, high: F64) -> F64 { low + (high - low) * rng.float() }

fn random_place(edit rng: Rng) -> Vector {
  point(between(edit rng, 340, 800), between(edit rng, 160, 440))
}

fn random_rim(edit rng: Rng) -> Curve {
  center = random_place(edit rng)
  angle = between(edit rng, 0, 360)
  size = between(edit rng, 70, 115)
  if rng.chance(0.5) { return :arc(center, size, angle, between(edit rng, 90, 160)) }
  :line(center - toward(angle) * size, center + toward(angle) * size)
}

// The cup stands clear of everything, far from the dropper, and well off the line of the shot.
fn suits_cup(place: Vector, pan: Pan, shot: Shot) -> Bool {
  room = cup_radius + 20.0
  way = place - pan.dropper
  room < place.x < width - room
    and room < place.y < height - room
    and pan.rims.all(rim => rim.distance_to(place) > room)
    and pan.ridges.all(ridges => ridges.center().distance_to(place) > 130.0)
    and way.length() > 380.0
    and way.with_length(1.0).dot(toward(F64(shot.angle))) < 0.95
}

// A burner for every ninth footprint, apart from one gap that the drop has to sizzle across.
fn burners_along(route: [Footprint], edit rng: Rng) -> List<Burner> {
  stops = route.chunks(9).map(stretch => stretch[0].position)
  gap = rng.between(1, max(1, stops.size - 2))
  var burners = List<Burner>()
  for index, stop in stops {
    if index != gap { burners.push(random_burner(stop, edit rng)) }
  }

  // This one is there to mislead.
  burners.push(random_burner(random_place(edit rng), edit rng))
  burners
}

fn random_burner(at: Vector, edit rng: Rng) -> Burner {
  Burner { curve: :spot(at), reach: between(edit rng, 75, 115), peak: rng.between(260, 330) }
}

// How much of the shot reaches the cup, unless that's too little to make an order of.
fn arriving_volume(pan: Pan, shot: Shot) -> Int? {
  var griddle = Griddle(pan)
  griddle.flick(shot)
  while griddle.is_busy() {
    if griddle.tick().served.first()?.drop is some(drop) and drop.volume >= 5 { return drop.volume }
  }

  none
}
