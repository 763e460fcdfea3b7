import ./burner { Burner }
import ./curve { spot }
import ./mains { just_a_pinch, second_helping, thin_crust }
import ./pan { Bead, Cup, Order, Pan, Ridges }
import ./samples { flick_to_rest, played }
import ./starters { crinkle_cut, first_flick, two_peas }
import ./vector { point }

test "each flick is recorded with how it ended" {
  round = played(first_flick, [
    Shot { size: 10, angle: -90, power: 60 },
    Shot { size: 30, angle: 0, power: 10 },
    Shot { size: 40, angle: -16, power: 100 },
  ])
  expect round.attempts.map(attempt => attempt.ending)
    == [Ending.boiled_away, :at_rest(29), :in_cup(0, 63)]
}

test "a flick that's refused isn't recorded, and an idle tick changes no record" {
  var round = played(first_flick, first_flick.recipe)
  expect not round.flick(Shot { size: 10, angle: 0, power: 50 })
  _ = round.tick()
  expect round.attempts.map(attempt => attempt.ending) == [Ending.in_cup(0, 14)]
}

// As soon as time runs, a post nudges the bead onto ridges, which send it into the cup.
fn backwash(order: Order) -> Dish {
  pan = Pan {
    dropper: point(300, 300),
    cups: [Cup { position: point(150, 300), order }],
    burners: [Burner { curve: spot(400, 300), reach: 600 }],
    ridges: [Ridges { left: 400, top: 200, right: 800, bottom: 400, heading: 180 }],
    rims: [spot(815, 300)],
    beads: [Bead { position: point(805, 300), volume: 30 }],
  }

  Dish { name: "Backwash", tip: "", pan, recipe: [] }
}

test "an earlier drop that slides into the cup isn't taken for the latest flick" {
  dish = backwash(Order { ideal: 99, leeway: 0 })
  parked = played(dish, [Shot { size: 12, angle: 90, power: 25 }])
  expect parked.attempts.map(attempt => attempt.ending) == [Ending.at_rest(9)]
  expect parked.griddle.drops.map(drop => drop.volume) == [9]
}

test "a flick that's stopped short by an earlier drop's dough has come to rest" {
  dish = backwash(Order { ideal: 25, leeway: 0 })
  round = played(dish, [Shot { size: 40, angle: -45, power: 100 }])
  expect round.griddle.doughs[0] == 25
  expect round.attempts.map(attempt => attempt.ending) == [Ending.at_rest(33)]
}

test "every flick sets a drop moving, so none stays under way for good" {
  for angle in -180..=180 {
    expect Shot { size: 8, angle, power: 10 }.velocity().length().is_near(70.0, 0.001)
  }
}

test "a drop that's turned back glides over its own trail, which was red when it was aimed" {
  (dish, shot, ending) = each(
    (just_a_pinch, Shot { size: 11, angle: -17, power: 61 }, Ending.in_cup(0, 2)),
    (crinkle_cut, Shot { size: 31, angle: 5, power: 61 }, Ending.in_cup(0, 19)),
  )
  round = played(dish, [shot])
  expect round.attempts[0].ending == ending and round.griddle.is_won()
}

test "a drop that stops on Thin Crust's barely red metal stays there for the next flick" {
  griddle = played(thin_crust, [Shot { size: 20, angle: 110, power: 25 }]).griddle
  expect griddle.drops.map(drop => (drop.volume, griddle.heat.under(drop.position))) == [(12, 208)]
  expect griddle.can_flick()
}

const onto_the_dropper = Shot { size: 20, angle: 180, power: 30 }

test "cooling waits under a drop that rests over the dropper, and lands when the drop has gone" {
  dish = second_helping
  parked = played(dish, [onto_the_dropper])
  expect parked.attempts[0].ending == :at_rest(17)
  expect parked.griddle.heat.under(dish.pan.dropper) == 316

  merged = played(dish, [onto_the_dropper, Shot { size: 20, angle: 0, power: 100 }])
  expect merged.attempts[1].ending == :at_rest(27)
  expect merged.griddle.heat.under(dish.pan.dropper) == 293
}

test "Reheat discards cooling that hasn't landed, in mid-shot or under a drop" {
  dish = second_helping
  var round = Round(dish)
  expect round.flick(onto_the_dropper)
  for _ in 0..each(60, 2400) { _ = round.tick() }
  round = round.reheated()

  shot = Shot { size: 20, angle: 0, power: 70 }
  flick_to_rest(edit round, shot)
  expect round.griddle.heat == played(dish, [shot]).griddle.heat
}

test "a shot that makes dough cools its path too" {
  heat = played(first_flick, first_flick.recipe).griddle.heat
  expect heat.under(first_flick.pan.dropper) == 311 - 10
}

test "a bead cools the place that a merge pulls it from" {
  dish = two_peas
  place = dish.pan.beads[0].position
  expect played(dish, []).griddle.heat.under(place) == 292
  expect played(dish, [Shot { size: 40, angle: 18, power: 80 }]).griddle.heat.under(place) == 282
}
