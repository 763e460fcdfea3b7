// One drop's part in a tick: it boils, moves, and adds to the cooling that the metal is owed.
import ./cooling { Cooling, is_covering }
import ./drop { Drop, doses_left, doses_per_tick }
import ./heat { Cell, Celsius, Heat, cell_under, contact_at }
import ./pan { Pan }

// Only proofs keep these.
pub data Step { before: Drop, after: Drop, temperature: Celsius }

// The step's one temperature decides both how fast the drop boils, and whether it moves as a
// gliding drop or a sizzling one.
pub spec fn is_by_its_temperature(step: Step, pan: Pan) -> Bool {
  (before, after) = (step.before, step.after)
  doses = doses_per_tick(step.temperature, before.speed())
  boiled = Drop { ..before, volume: after.volume, doses: after.doses }
  max(0, doses_left(after)) == max(0, doses_left(before) - doses)
    and identical(after, moved(boiled, step.temperature >= 200, pan))
}

fn moved(drop: Drop, is_gliding: Bool, pan: Pan) -> Drop {
  var next = drop
  next.slide(if is_gliding { :gliding } else { :sizzling }, pan.push_at(drop.position))
  _ = pan.turn_at_rims(edit next)
  next
}

pub spec fn leaves(before: Drop, after: Drop, cell: Cell) -> Bool {
  is_covering(before, cell) and not (after.volume > 0 and is_covering(after, cell))
}

spec fn chill_between(before: Drop, after: Drop, cell: Cell) -> Int {
  if leaves(before, after, cell) { after.chill() } else { 0 }
}

// The degrees that these steps cost a cell.
pub spec fn chill_from_steps(steps: [Step], cell: Cell) -> Int {
  steps.sum(step => chill_between(step.before, step.after, cell))
}

// Moves one drop on by a tick, and returns how hard it hit any rim.
pub fn advance(edit drop: Drop, heat: Heat, edit owed: Cooling, pan: Pan) -> F64 {
  // It boils and moves by the temperature directly beneath it, and by no other.
  spec beneath = heat.under(old drop.position)
  claim is_by_its_temperature(Step { before: old drop, after: drop, temperature: beneath }, pan)

  // Each cell that it leaves is owed its chill, which is 6 to 20 degrees, and no other cell is.
  claim every cell: Cell {
    owed.of(cell) == old owed.of(cell) + chill_between(old drop, drop, cell)
  }

  from = cell_under(drop.position)
  temperature = heat.of(from)
  drop.boil(temperature)
  drop.slide(contact_at(temperature), pan.push_at(drop.position))
  impact = pan.turn_at_rims(edit drop)
  to = if drop.volume > 0 { some(cell_under(drop.position)) } else { none }
  owed.add_behind(from, to, drop.chill())
  impact
}
