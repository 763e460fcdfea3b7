import ./round { Ending, Round }
import ./score { Review, review }

fn shot(size: Int, angle: Int, power: Int) -> Shot { Shot { size, angle, power } }

fn played(shots: [Shot], dish: Dish = table_for_two) -> Round {
  var round = Round(dish)
  for next in shots {
    expect round.flick(next)
    while round.griddle.is_busy() { _ = round.tick() }
  }

  round
}

fn endings(round: Round) -> List<Ending> { round.attempts.map(attempt => attempt.ending) }

const a = 0
const b = 1
const fill_a = shot(17, -23, 70)

test "case 1: the first cup's dough cools the metal and earns nothing, and the last earns stars" {
  dropper = table_for_two.pan.dropper
  expect played([]).griddle.heat.under(dropper) == 325
  first = played([fill_a])
  expect endings(first) == [Ending.in_cup(a, 12)] and first.griddle.doughs == [12, none]
  expect review(first) is none and first.griddle.heat.under(dropper) == 316

  (size, amount, stars) = each((37, 30, 3), (38, 31, 2))
  both = played([fill_a, shot(size, -25, 70)])
  expect endings(both)[1] == :in_cup(b, amount) and review(both)?.stars() == stars
}

test "case 2: filling B first wears the bridge, so A takes a bigger drop" {
  fill_b = shot(37, -26, 70)
  dry = played([fill_b, fill_a])
  expect endings(dry) == [Ending.in_cup(b, 30), :in_cup(a, 7)] and dry.griddle.doughs == [none, 30]
  both = played([fill_b, shot(22, -23, 70)])
  expect endings(both)[1] == :in_cup(a, 12) and review(both)?.stars() == 3
}

test "case 3: A refuses just what B needs" {
  round = played([shot(35, -23, 70)])
  expect endings(round) == [Ending.in_cup(a, 30)] and round.griddle.doughs == [none, none]
}

test "case 4: a shot that A would take crosses its place once it has been filled" {
  expect endings(played([shot(38, -23, 70)])) == [Ending.in_cup(a, 33)]
  expect endings(played([fill_a, shot(38, -23, 70)]))[1] == :in_cup(b, 30)
}

test "case 5: a drop can rest on a filled cup's place, though it's in that cup's range" {
  round = played([fill_a, shot(20, -23, 50)])
  expect endings(round)[1] == :at_rest(13) and round.griddle.doughs == [12, none]
  expect table_for_two.pan.cups[a].holds(round.griddle.drops[0].position)
  expect round.griddle.can_flick()
}

test "a resting drop stays when a cup is filled, and its flick counts against par" {
  shots = [shot(30, 110, 15)] + table_for_two.recipe
  expect played(shots[..2]).griddle.drops.size == 1
  expect review(played(shots)) == Review { is_on_par: false, is_exact: true }
}

test "the star for the ideal needs it in the first cup too" {
  round = played([shot(18, -23, 70), shot(37, -25, 70)])
  expect round.griddle.doughs == [13, 30]
  expect review(round) == Review { is_on_par: true, is_exact: false }
}

test "a cup keeps the flick that last filled it, through a reheat and through a miss" {
  var round = played([fill_a])

  // The first is too wet, and the second makes dough.
  for (size, kept) in [(35, 17), (18, 18)] {
    round = round.reheated()
    expect round.griddle.doughs == [none, none] and round.flick(Shot { ..fill_a, size })
    while round.griddle.is_busy() { _ = round.tick() }
    expect round.fillers == [Shot { ..fill_a, size: kept }, none]
  }
}
