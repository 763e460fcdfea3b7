// A griddle in play: its heat, the drops on it, and what has reached the cups. tick.stet says what
// becomes of it as time passes.
import ./burner
import ./cooling { Cooling, is_covered, is_covering }
import ./drop { Drop, Volume, doses_left, doses_per_unit }
import ./heat { Cell, Contact, Heat, cell_under, contact_at }
import ./news {
  Merge, News, Serving, are_apart, are_separate, are_steps_of, chill_from, chill_from_merge,
  has_not_grown, is_among, is_ended_by, is_judged, is_made_by, is_part_of, is_passed, is_result_of,
  is_served, is_serving_to, is_shared_out, is_whole_of,
}
import ./pan { Pan }
import ./shot { Shot }
import ./step { Step, advance, chill_from_steps }
import ./vector { Vector }

part tick, tick_claims

pub type Griddle {
  pub readonly pan: Pan,
  pub readonly heat: Heat,
  // Cooling waits here until a shot ends with its cell uncovered.
  owed: Cooling = Cooling(),
  pub readonly drops: List<Drop> = [],
  pub readonly flicks: Int = 0,
  // For each cup, the water that made its dough. A cup is open until some has.
  pub readonly doughs: List<Volume?>,
  next_id: Int = 0,
  poured: Int = 0,
  steamed: Int = 0,
  served: Int = 0,
}
  // Every unit that was poured is in a drop, in the air or in a cup.
  claim @poured == @drops.sum(drop => drop.volume) + @steamed + @served
  claim every drop in @drops { drop.volume > 0 and drop.id < @next_id }
  claim every later in 0..@drops.size {
    every earlier in 0..later { @drops[earlier].id < @drops[later].id }
  }
  claim @doughs.size == @pan.cups.size
  claim every cup, dough in @doughs {
    if dough is some(volume) { @pan.cups[cup].order.judge(volume) == :dough }
  }
  // Only ticks change the heat or what it's owed, or make dough, whatever methods are added later.
  claim every pub method except [tick, play_out] {
    identical(@heat, old @heat) and identical(@owed, old @owed) and @doughs == old @doughs
  }

pub fn Griddle.new(pan: Pan) -> Griddle {
  claim identical(result.heat, burner.heat_from(pan.burners))
  claim every cell: Cell { result.owed.of(cell) == 0 }
  claim identical(result.pan, pan) and result.flicks == 0
  claim every dough in result.doughs { dough is none }
  claim result.drops.map(drop => drop.volume) == pan.beads.map(bead => bead.volume)

  var griddle = Griddle {
    pan,
    heat: burner.heat_from(pan.burners),
    doughs: List.filled(pan.cups.size, none),
  }

  for bead in pan.beads { griddle.pour(bead.volume, bead.position, Vector {}) }
  griddle
}

fn Griddle.pour(edit self, volume: Volume, position: Vector, velocity: Vector) {
  require volume > 0

  @drops.push(Drop { id: @next_id, position, velocity, volume })
  @next_id += 1
  @poured += volume
}

pub fn Griddle.contact_of(self, drop: Drop) -> Contact { contact_at(@heat.under(drop.position)) }

pub fn Griddle.is_open(self, cup: Int) -> Bool { @doughs[cup] is none }

pub fn Griddle.open_cups(self) -> List<Int> {
  claim every cup: Int {
    result.has(cup) == (0 <= cup < @pan.cups.size and @doughs[cup] is none)
  }

  List.filled_by(@doughs.size, cup => cup).filter(cup => @is_open(cup))
}

pub fn Griddle.is_won(self) -> Bool {
  claim result == every cup in 0..@pan.cups.size { @doughs[cup] is not none }

  @doughs.all(dough => dough is not none)
}

// Whether every cup has made dough with its ideal amount.
pub fn Griddle.is_ideal(self) -> Bool {
  every index, cup in @pan.cups { @doughs[index] == cup.order.ideal }
}

fn Griddle.is_in_open_cup(self, position: Vector) -> Bool {
  any index, cup in @pan.cups { @is_open(index) and cup.holds(position) }
}

// Time stands still between shots, so a drop that comes to rest on its steam waits for the next.
pub fn Griddle.is_busy(self) -> Bool {
  // Short of the last cup's dough, a shot is over just when no drop is moving, sizzling, on ridges,
  // in an open cup or touching another.
  claim result
    == (not @is_won()
      and not (are_apart(@drops) and every drop in @drops {
        not drop.speed() > 0.0
          and @heat.under(drop.position) >= 200
          and @pan.push_at(drop.position) == Vector {}
          and every index, cup in @pan.cups {
            @doughs[index] is not none or not cup.holds(drop.position)
          }
      }))

  not @is_won() and (@drops.any(drop => @is_unsettled(drop)) or touching_pair(@drops) is not none)
}

// A drop can have no speed at all as ridges turn it back, or as a merge leaves it in a cup.
fn Griddle.is_unsettled(self, drop: Drop) -> Bool {
  drop.speed() > 0.0
    or @contact_of(drop) == :sizzling
    or @pan.push_at(drop.position) != Vector {}
    or @is_in_open_cup(drop.position)
}

pub fn Griddle.can_flick(self) -> Bool { not @is_won() and not @is_busy() }

pub fn Griddle.flick(edit self, shot: Shot) {
  // The shot meets the very temperatures that were there while it was aimed.
  claim identical(@heat, old @heat)
  claim if old @can_flick() {
    @flicks == old @flicks + 1
      and @drops.size == old @drops.size + 1
      and identical(@drops[..old @drops.size], old @drops[..])
      and @drops[old @drops.size].volume == shot.size
  } else {
    identical(self, old self)
  }

  if not @can_flick() { return }
  @pour(shot.size, @pan.dropper, shot.velocity())
  @flicks += 1
}

// Ticks until nothing moves.
pub fn Griddle.play_out(edit self) {
  claim terminates

  while @is_busy() {
    decreases @drops.sum(life_of)

    _ = @tick()
  }
}
