import ./banquets
import ./burner { Burner }
import ./curve { arc, line, spot }
import ./drop { radius_of }
import ./heat { cell_under, height, width }
import ./pan { Bead, Cup, Order, Ridges }
import ./vector { point, toward }

// It's hot from the dropper to the cup, and cool along the top and the bottom.
const lane = Pan {
  dropper: point(100, 300),
  cups: [Cup { position: point(800, 300), order: Order { ideal: 15, leeway: 2 } }],
  burners: [Burner { curve: line(0, 300, 960, 300), reach: 120 }],
}

fn after(pan: Pan, shots: [Shot]) -> Griddle {
  var griddle = Griddle(pan)
  for shot in shots {
    griddle.flick(shot)
    griddle.play_out()
  }

  griddle
}

fn straight(size: Int, power: Int) -> Shot { Shot { size, angle: 0, power } }

test "a drop that reaches the cup with the right water makes dough, and that ends the round" {
  griddle = after(lane, [straight(21, 80), straight(30, 80)])
  expect griddle.doughs[0] == 15 and griddle.flicks == 1 and griddle.drops.is_empty()
}

test "too much water or too little makes no dough, and doesn't add up in the cup" {
  griddle = after(lane, [straight(40, 80), straight(13, 80), straight(14, 80)])
  expect griddle.is_open(0) and griddle.can_flick() and griddle.served == 34 + 7 + 8
}

// The lane, with a second cup on the way to its own.
const two_cups = Pan {
  ..lane,
  cups: [Cup { position: point(500, 300), order: Order { ideal: 30, leeway: 1 } }, lane.cups[0]],
}

test "a cup that has made dough lets the next drop by, and the round goes on until the last cup" {
  first = after(two_cups, [straight(33, 80)])
  expect first.doughs == [30, none] and first.can_flick() and not first.is_won()
  both = after(two_cups, [straight(33, 80), straight(21, 80)])
  expect both.doughs == [30, 15] and both.is_won() and not both.can_flick()
}

test "a cup refuses an amount that only another cup wants" {
  griddle = after(two_cups, [straight(18, 80)])
  expect griddle.served == 15 and griddle.doughs == [none, none]
}

test "two cups can each take a drop in the same tick" {
  beads = two_cups.cups.map(cup => Bead { position: cup.position, volume: cup.order.ideal })
  var griddle = Griddle(Pan { ..two_cups, beads })
  expect griddle.tick().served.map(serving => serving.cup) == [0, 1] and griddle.is_ideal()
}

test "a drop that's still moving when another fills a cup goes on to its own end" {
  var griddle = Griddle(two_cups)
  griddle.pour(30, point(480, 300), Vector {})
  griddle.pour(16, point(600, 300), point(500, 0))
  expect griddle.tick().served.size == 1 and griddle.is_busy()
  griddle.play_out()
  expect griddle.doughs == [30, 15]
}

test "a drop that strays onto cool metal boils away" {
  griddle = after(lane, [Shot { size: 20, angle: 80, power: 50 }])
  expect griddle.drops.is_empty() and griddle.steamed == 20 and griddle.served == 0
}

test "a drop that stops on hot metal waits there, and the next one merges with it" {
  parked = after(lane, [straight(30, 20)])
  expect parked.can_flick() and parked.drops.map(drop => drop.volume) == [28]
  merged = after(lane, [straight(30, 20), straight(30, 40)])
  expect merged.drops.map(drop => drop.volume) == [55]
}

// With the last of its speed, a drop nudges the first of these beads, and grows to touch the
// second. It has stopped by the time that they merge, in the place that's returned.
fn nudged_beads() -> (List<Bead>, Vector) {
  parked = after(lane, [straight(30, 20)]).drops[0]
  first = parked.position + point(parked.radius() + radius_of(39) - 0.000001, 0)
  beads: List<Bead> = [
    Bead { position: first, volume: 40 },
    Bead { position: first + point(-15, 62), volume: 200 },
  ]
  (beads, after(Pan { ..lane, beads }, [straight(30, 20)]).drops[0].position)
}

test "a drop that merges its way into the cup as it stops is taken in the same shot" {
  (beads, end) = nudged_beads()
  griddle = after(
    Pan { ..lane, beads, cups: [Cup { ..lane.cups[0], position: end + point(33.9, 0) }] },
    [straight(30, 20)],
  )
  expect griddle.drops.is_empty() and griddle.served == 28 + 39 + 199
}

test "drops that touch as they stop merge in the same shot" {
  (beads, end) = nudged_beads()
  third = Bead { position: end + point(60, 0), volume: 30 }
  griddle = after(Pan { ..lane, beads: beads + [third] }, [straight(30, 20)])
  expect griddle.drops.map(drop => drop.volume) == [28 + 39 + 199 + 29]
}

test "a drop that has come to rest would stay there if time went on, whichever way ridges face" {
  heading = each(0.0, 90.0, 175.0, 180.0, 185.0)
  pan = Pan {
    ..lane,
    dropper: point(300, 300),
    ridges: [Ridges { left: 340, top: 200, right: 740, bottom: 400, heading }],
  }

  fresh = Griddle(pan)
  for power in 10..=100 {
    var griddle = copy fresh
    griddle.flick(straight(30, power))
    griddle.play_out()
    for resting in griddle.drops {
      var drop = copy resting, owed = copy griddle.owed
      _ = advance(edit drop, griddle.heat, edit owed, pan)
      expect drop.position.distance_to(resting.position) < 0.000001
    }
  }
}

test "a second flick is ignored while the first is under way" {
  var griddle = Griddle(lane)
  griddle.flick(straight(20, 50))
  griddle.flick(straight(20, 50))
  expect griddle.flicks == 1 and griddle.drops.size == 1
}

// A drop of 20 after its first tick at 420 units a second, on ridges that push it onward. Only the
// cell that it starts on has this temperature, and the rest are on the other side of 200 degrees.
fn after_one_tick_on(temperature: Int) -> Drop {
  pan = Pan { ..lane, ridges: [Ridges { left: 0, top: 0, right: 200, bottom: 600, heading: 0 }] }
  others = if temperature < 200 { 300 } else { 120 }
  heat = Heat(at => if at == point(102.5, 302.5) { temperature } else { others })
  var griddle = Griddle { ..Griddle(pan), heat }
  griddle.flick(straight(20, 60))
  _ = griddle.tick()
  griddle.drops[0]
}

test "one degree in the cell beneath a drop changes both how it boils and how it moves" {
  // Ridges add 700 a second to its speed, and gliding takes off 45 and a quarter of it.
  (gliding, pushed) = (after_one_tick_on(200), 420.0 + 700.0 / 120.0)
  expect gliding.doses == 6 + 420 / 12
  expect gliding.speed().is_near(pushed - (45.0 + pushed / 4.0) / 120.0, 0.001)

  // Sizzling gets no push, and takes off 200 and 1.1 times the speed.
  sizzling = after_one_tick_on(199)
  expect sizzling.doses == 100 + 199
  expect sizzling.speed().is_near(420.0 - 662.0 / 120.0, 0.001)
}

test "a passage cools its own trail once, and leaves the rest alone" {
  (fresh, used) = (Griddle(lane).heat, after(lane, [straight(40, 80)]).heat)
  expect fresh.under(point(400, 300)) - used.under(point(400, 300)) == 6 + 37 / 5
  expect fresh.under(point(400, 320)) == used.under(point(400, 320))
  expect fresh.under(point(850, 300)) == used.under(point(850, 300))
}

test "a trail has no gap where the drop lurched into a merge" {
  beaded = Pan { ..lane, beads: [Bead { position: point(400, 300), volume: 15 }] }
  (fresh, used) = (Griddle(beaded).heat, after(beaded, [straight(20, 100)]).heat)
  for x in 100..740 by 5 {
    // The bead is pulled back off three cells, which the merged drop then passes as well.
    from_bead = if 400 <= x <= 410 { 6 + 15 / 5 } else { 0 }
    expect 6 <= fresh.under(point(F64(x), 300)) - used.under(point(F64(x), 300)) - from_bead <= 20
  }
}

test "a lane that's used often enough stops carrying drops" {
  griddle = after(lane, List.filled(14, straight(40, 80)))
  expect griddle.heat.under(point(200, 300)) < 200
  expect after(lane, List.filled(15, straight(40, 80))).served - griddle.served < 10
}

// The wall shuts the drops into the left half, where ridges hurl them at it.
const walled = Pan {
  ..lane,
  burners: [Burner { curve: spot(250, 300), reach: 500 }],
  ridges: [Ridges { left: 200, top: 0, right: 420, bottom: 600, heading: 10 }],
  rims: [line(480, 0, 480, 600), arc(300, 150, 60, sweep: 200), spot(440, 400)],
  beads: [Bead { position: point(150, 200), volume: 30 }],
}

test "no drop gets through a rim or off the griddle" (first: Shot, second: Shot) {
  var griddle = Griddle(walled)
  for shot in [first, second] {
    griddle.flick(shot)
    while griddle.is_busy() {
      _ = griddle.tick()
      for drop in griddle.drops {
        expect 0.0 < drop.position.x < width / 2.0 and 0.0 < drop.position.y < height
      }
    }
  }
}

test "however drops bounce, merge or rest, no temperature changes until the shot is over" (
  first: Shot,
  second: Shot,
) {
  var griddle = Griddle(each(lane, walled))
  for shot in [first, second] {
    aimed_over = copy griddle.heat
    griddle.flick(shot)
    while griddle.is_busy() {
      expect griddle.heat == aimed_over
      _ = griddle.tick()
    }

    for drop in griddle.drops {
      expect griddle.heat.under(drop.position) == aimed_over.under(drop.position)
    }
  }
}

// The cooling rule, played slowly from README.md's words. It lists each passage as a cell's column
// and row, and the degrees that it costs.
data Ledger {
  fresh: Heat,
  landed: Map<(Int, Int), Int> = Map(),
  waiting: List<(Int, Int, Int)> = [],
}

fn patch_of(drop: Drop) -> List<(Int, Int)> {
  if drop.volume == 0 { return [] }
  own = cell_under(drop.position)
  List.filled_by(25, n => (own.column + n % 5 - 2, own.row + n / 5 - 2))
}

fn Ledger.pass(edit self, from: Drop, to: Drop, volume: Int) {
  kept = patch_of(to)
  for (column, row) in patch_of(from) {
    if not kept.has((column, row)) { @waiting.push((column, row, min(20, 6 + volume / 5))) }
  }
}

// Only the drops and the merges are taken from the griddle. The ledger moves each drop for itself.
fn Ledger.play(edit self, edit griddle: Griddle, shot: Shot) {
  griddle.flick(shot)
  while griddle.is_busy() {
    for before in griddle.drops {
      temperature = @temperature(cell_under(before.position))
      var drop = copy before
      drop.boil(temperature)
      drop.slide(contact_at(temperature), griddle.pan.push_at(drop.position))
      _ = griddle.pan.turn_at_rims(edit drop)
      @pass(before, drop, drop.volume)
    }

    if griddle.tick().merge is some(Merge { first, second }) {
      for part in [first, second] { @pass(part, first.merged_with(second), part.volume) }
    }
  }

  covered = griddle.drops.flat_map(patch_of)
  for (column, row, degrees) in @waiting {
    if not covered.has((column, row)) { @landed.get_or_insert((column, row), 0) += degrees }
  }

  @waiting.retain(((column, row, _)) => covered.has((column, row)))
}

fn Ledger.temperature(self, cell: Cell) -> Int {
  max(100, @fresh.of(cell) - (@landed.get((cell.column, cell.row)) else 0))
}

// Beads stand all round the dropper, so most shots merge, and many come to rest.
const crowded = Pan {
  ..walled,
  dropper: point(120, 300),
  cups: [Cup { ..lane.cups[0], position: point(400, 520) }],
  ridges: [],
  beads: List.filled_by(5, n => Bead {
    position: point(120, 300) + toward(72.0 * F64(n)) * 65.0,
    volume: 4 + 9 * n,
  }),
}

test "after every shot, each cell has lost just what a ledger of the passages says" (
  shots: [Shot; 3],
) {
  set_time_limit(120s)
  var griddle = Griddle(each(walled, crowded))
  var ledger = Ledger { fresh: griddle.heat }
  for shot in shots {
    ledger.play(edit griddle, shot)
    expect griddle.heat == Heat(at => ledger.temperature(cell_under(at)))
  }
}

test "the ledger holds through a whole banquet, as cups are filled and lifted off" {
  dish = banquets.dishes[each(0..banquets.dishes.size)]
  var griddle = Griddle(dish.pan)
  var ledger = Ledger { fresh: griddle.heat }
  for shot in dish.recipe {
    ledger.play(edit griddle, shot)
    expect griddle.heat == Heat(at => ledger.temperature(cell_under(at)))
  }

  expect griddle.is_won()
}
