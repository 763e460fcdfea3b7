import ./heat { height, width }
import ./pan { cup_radius }
import ./round { Ending, Round }
import ./samples { fill_a, flick_to_rest, played }
import ./score { Review, review }
import ./shot { largest_size, smallest_size }
import ./track { foresee }

fn shot(size: Int, angle: Int, power: Int) -> Shot { Shot { size, angle, power } }

fn endings(round: Round) -> List<Ending> { round.attempts.map(attempt => attempt.ending) }

const a = 0
const b = 1

test "the first cup's dough cools the metal and earns nothing, and the last earns stars" {
  dropper = table_for_two.pan.dropper
  expect played(table_for_two, []).griddle.heat.under(dropper) == 325
  first = played(table_for_two, [fill_a])
  expect endings(first) == [Ending.in_cup(a, 12)] and first.griddle.doughs == [12, none]
  expect review(first) is none and first.griddle.heat.under(dropper) == 316

  (size, amount, stars) = each((37, 30, 3), (38, 31, 2))
  both = played(table_for_two, [fill_a, shot(size, -25, 70)])
  expect endings(both)[1] == :in_cup(b, amount) and review(both)?.stars() == stars
}

test "filling B first wears the bridge, so A takes a bigger drop" {
  b_first = shot(37, -26, 70)
  dry = played(table_for_two, [b_first, fill_a])
  expect endings(dry) == [Ending.in_cup(b, 30), :in_cup(a, 7)] and dry.griddle.doughs == [none, 30]
  both = played(table_for_two, [b_first, shot(22, -23, 70)])
  expect endings(both)[1] == :in_cup(a, 12) and review(both)?.stars() == 3
}

test "cup A refuses just what B needs" {
  round = played(table_for_two, [shot(35, -23, 70)])
  expect endings(round) == [Ending.in_cup(a, 30)] and round.griddle.doughs == [none, none]
}

test "a shot that A would take crosses its place once it has been filled" {
  expect endings(played(table_for_two, [shot(38, -23, 70)])) == [Ending.in_cup(a, 33)]
  expect endings(played(table_for_two, [fill_a, shot(38, -23, 70)]))[1] == :in_cup(b, 30)
}

test "a drop can rest on a filled cup's place, though it's in that cup's range" {
  round = played(table_for_two, [fill_a, shot(20, -23, 50)])
  expect endings(round)[1] == :at_rest(13) and round.griddle.doughs == [12, none]
  expect table_for_two.pan.cups[a].holds(round.griddle.drops[0].position)
  expect round.griddle.can_flick()
}

test "a resting drop stays when a cup is filled, and its flick counts against par" {
  shots = [shot(30, 110, 15)] + table_for_two.recipe
  expect played(table_for_two, shots[..2]).griddle.drops.size == 1
  expect review(played(table_for_two, shots)) == Review { is_on_par: false, is_exact: true }
}

test "the star for the ideal needs it in the first cup too" {
  round = played(table_for_two, [shot(18, -23, 70), shot(37, -25, 70)])
  expect round.griddle.doughs == [13, 30]
  expect review(round) == Review { is_on_par: true, is_exact: false }
}

test "a cup keeps the flick that last filled it, through a reheat and through a miss" {
  var round = played(table_for_two, [fill_a])

  // The first is too wet, and the second makes dough.
  for (size, kept) in [(35, 17), (18, 18)] {
    round = round.reheated()
    expect round.griddle.doughs == [none, none]
    flick_to_rest(edit round, Shot { ..fill_a, size })
    expect round.fillers == [Shot { ..fill_a, size: kept }, none]
  }
}

expect dishes.map(dish => dish.pan.cups.size) == [2, 3, 3, 4]

const designed: List<Dish> = [carving_fork, lazy_susan, harvest_feast]

test "each recipe earns three stars" {
  dish = dishes[each(0..dishes.size)]
  expect review(played(dish, dish.recipe))?.stars() == 3
}

test "a recipe still fills every cup if any one of its shots is a degree off" {
  dish = designed[each(0..3)]
  var shots = copy dish.recipe
  shots[each(0..shots.size)].angle += each(-1, 1)
  expect dish.after(shots).is_won()
}

test "a recipe's shots fail in another order, because one has cooled another's way" {
  (dish, order, cup) =
    each((carving_fork, "102", a), (lazy_susan, "102", a), (harvest_feast, "01342", 2))
  shots = order.bytes.map(digit => dish.recipe[digit - '0'])
  expect dish.after(shots).open_cups() == [cup]

  // That cup's shot sizzles on metal that was red, and with that metal fresh it makes dough.
  spoiled = dish.recipe[cup]
  worn = dish.after(shots[..shots.find(spoiled) else panic("every shot is taken")])
  fresh = dish.after([]).heat
  expect foresee(worn, spoiled, 2400).footprints
    .any(footprint => footprint.contact == :sizzling and fresh.under(footprint.position) >= 200)
  expect Dish { ..dish, pan: Pan { ..dish.pan, cups: [dish.pan.cups[cup]] } }.after([spoiled])
    .is_won()
}

test "on fresh metal, the opening aim and power fill no cup at any size" {
  fresh = dishes[each(0..dishes.size)].after([])
  for size in smallest_size..=largest_size {
    var griddle = copy fresh
    griddle.flick(shot(size, 0, 70))
    griddle.play_out()
    expect griddle.doughs == fresh.doughs
  }
}

test "cups stand clear of each other, of rims and of the dropper" {
  pan = dishes[each(0..dishes.size)].pan
  room = cup_radius + 20.0
  for index, cup in pan.cups {
    at = cup.position
    expect room < at.x < width - room and room < at.y < height - room
    expect pan.rims.all(rim => rim.distance_to(at) > room)
    expect pan.dropper.distance_to(at) > 2.0 * room
    expect pan.cups[..index].all(other => other.position.distance_to(at) > 2.0 * room)
  }
}

test "two of the banquets have a cup that no single drop can fill" {
  needing = dishes.filter(dish => dish.pan.cups.any(cup => cup.order.least() > largest_size))
  expect needing.map(dish => dish.name) == ["Lazy Susan", "Harvest Feast"]
}
