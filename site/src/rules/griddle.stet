// A griddle in play: its heat, the drops on it, and what has reached the cup.
import ./burner
import ./drop { Drop, Volume, doses_left, doses_per_unit }
import ./heat { Cell, Contact, Heat, cell_under, contact_at, coolest }
import ./pan { Pan }
import ./shot { Shot }
import ./step { Step, advance, cooled, is_by_its_temperature, leaves }
import ./vector { Vector }

pub type Griddle {
  pub readonly pan: Pan,
  pub readonly heat: Heat,
  pub readonly drops: List<Drop> = [],
  pub readonly flicks: Int = 0,
  // The water that made dough, once some has.
  pub readonly dough: Volume? = none,
  next_id: Int = 0,
  poured: Int = 0,
  steamed: Int = 0,
  served: Int = 0,
}
  // Every unit that was poured is in a drop, in the air or in the cup.
  claim @poured == @drops.sum(drop => drop.volume) + @steamed + @served
  claim every drop in @drops { drop.volume > 0 and drop.id < @next_id }
  claim every later in 0..@drops.size {
    every earlier in 0..later { @drops[earlier].id < @drops[later].id }
  }
  claim if @dough is some(volume) { @pan.order.judge(volume) == :dough }

pub data Merge { first: Drop, second: Drop }

// What happened in one tick, for the page to show and sound.
pub data News {
  impact: F64 = 0.0,
  // The drops that lost a unit, including any that lost its last.
  shrunk: List<Drop> = [],
  merge: Merge? = none,
  served: Drop? = none,
  // Each drop's step, from the oldest drop to the newest.
  steps: ProofOnly<List<Step>> = proof_only([]),
}

pub fn Griddle.new(pan: Pan) -> Griddle {
  var griddle = Griddle { pan, heat: burner.heat_from(pan.burners) }
  for bead in pan.beads { griddle.pour(bead.volume, bead.position, Vector {}) }
  griddle
}

fn Griddle.pour(edit self, volume: Volume, position: Vector, velocity: Vector) {
  require volume > 0

  @drops.push(Drop { id: @next_id, position, velocity, volume })
  @next_id += 1
  @poured += volume
}

pub fn Griddle.contact_of(self, drop: Drop) -> Contact { contact_at(@heat.under(drop.position)) }

// Time stands still between shots, so a drop that comes to rest on its steam waits for the next.
pub fn Griddle.is_busy(self) -> Bool {
  @dough is none and @drops.any(drop => drop.speed() > 0.0 or @contact_of(drop) == :sizzling)
}

pub fn Griddle.can_flick(self) -> Bool { @dough is none and not @is_busy() }

pub fn Griddle.flick(edit self, shot: Shot) {
  // The shot meets the very temperatures that were there while it was aimed.
  claim identical(@heat, old @heat)
  claim if old @can_flick() {
    @flicks == old @flicks + 1
      and @drops.size == old @drops.size + 1
      and identical(@drops[..old @drops.size], old @drops[..])
      and @drops[old @drops.size].volume == shot.size
  } else {
    identical(self, old self)
  }

  if not @can_flick() { return }
  @pour(shot.size, @pan.dropper, shot.velocity())
  @flicks += 1
}

// Whether `drop` is one of `earlier`, with no more water than it had then.
spec fn has_not_grown(drop: Drop, earlier: [Drop]) -> Bool {
  any before in earlier { before.id == drop.id and drop.volume <= before.volume }
}

spec fn is_made_by(drop: Drop, merge: Merge, earlier: [Drop]) -> Bool {
  has_not_grown(merge.first, earlier)
    and has_not_grown(merge.second, earlier)
    and merge.first.id != merge.second.id
    and merge.first.touches(merge.second)
    and drop.volume == merge.first.volume + merge.second.volume
}

// This falls with every tick of a shot. A drop counts for a unit more than it holds, since two that
// merge forget a part of a unit's heat.
spec fn life_of(drop: Drop) -> Int { doses_left(drop) + doses_per_unit }

// Whether each drop took one step, by the temperature that the cell beneath it had at its turn.
spec fn are_steps_of(steps: [Step], drops: [Drop], heat: Heat, pan: Pan) -> Bool {
  steps.size == drops.size and every turn, step in steps {
    identical(step.before, drops[turn])
      and step.temperature == cooled(heat, cell_under(step.before.position), steps[..turn])
      and is_by_its_temperature(step, pan)
  }
}

// The degrees that a cell loses as the newer drop lurches off it into a merge.
spec fn chill_from_merge(merge: Merge?, cell: Cell) -> Int {
  Merge { first, second } = merge else return 0
  if leaves(second, first.merged_with(second), cell) { second.chill() } else { 0 }
}

spec fn is_passed(cell: Cell, news: News) -> Bool {
  (any step in news.steps { leaves(step.before, step.after, cell) })
    or (news.merge is some(merge)
      and leaves(merge.second, merge.first.merged_with(merge.second), cell))
}

pub fn Griddle.tick(edit self) -> News {
  // Every drop boils and moves by the cell beneath it.
  claim if old @is_busy() { are_steps_of(result.steps, old @drops, old @heat, @pan) }

  // A cell loses the chill of each drop that left it, and nothing else.
  claim every cell: Cell {
    @heat.of(cell)
      == max(coolest, cooled(old @heat, cell, result.steps) - chill_from_merge(result.merge, cell))
  }

  // So no passage is free, and no metal cools unless a drop has left it.
  claim every cell: Cell {
    if is_passed(cell, result) {
      @heat.of(cell) <= max(100, old @heat.of(cell) - 6)
    } else {
      @heat.of(cell) == old @heat.of(cell)
    }
  }

  // A drop never grows, except that two which touch become one with the water of both.
  claim every drop in @drops {
    has_not_grown(drop, old @drops)
      or (result.merge is some(merge) and is_made_by(drop, merge, old @drops))
  }

  claim @drops.sum(drop => drop.volume) <= old @drops.sum(drop => drop.volume)

  // Every tick of a shot boils something, which is why every shot ends.
  claim if old @is_busy() { @drops.sum(life_of) < old @drops.sum(life_of) }

  // Nothing changes while the player aims, and the metal never warms up again.
  claim if not old @is_busy() { identical(self, old self) }
  claim every cell: Cell { @heat.of(cell) <= old @heat.of(cell) }

  // Dough is made just when a drop is in the cup with the right amount of water.
  claim if result.served is some(drop) {
    @pan.is_in_cup(drop.position)
      and has_not_grown(drop, old @drops)
      and @dough == if @pan.order.judge(drop.volume) == :dough { some(drop.volume) } else { none }
  } else {
    @dough == old @dough
  }

  if not @is_busy() { return News {} }
  var news = @advance_drops()
  news.served = @serve()
  news.merge = @merge_touching()
  news
}

// Ticks until nothing moves.
pub fn Griddle.play_out(edit self) {
  claim terminates

  while @is_busy() {
    decreases @drops.sum(life_of)

    _ = @tick()
  }
}

fn Griddle.advance_drops(edit self) -> News {
  claim are_steps_of(result.steps, old @drops, old @heat, @pan)
  claim every cell: Cell { @heat.of(cell) == cooled(old @heat, cell, result.steps) }

  var news = News {}, left = List<Drop>(), steam = 0
  for index, before in @drops {
    invariant left.sum(drop => drop.volume) + steam == @drops[..index].sum(drop => drop.volume)
    invariant steam >= 0
    invariant left.sum(life_of) + index <= @drops[..index].sum(life_of)
    invariant every later in 0..left.size {
      every earlier in 0..later { left[earlier].id < left[later].id }
    }

    invariant every drop in left {
      every later in index..@drops.size { drop.id < @drops[later].id }
    }

    invariant every drop in left { drop.volume > 0 and has_not_grown(drop, @drops) }
    invariant every cell: Cell { @heat.of(cell) <= old @heat.of(cell) }
    invariant every cell: Cell { @heat.of(cell) == cooled(old @heat, cell, news.steps) }
    invariant are_steps_of(news.steps, @drops[..index], old @heat, @pan)

    var drop = before
    spec temperature = @heat.under(before.position)
    news.impact += advance(edit drop, edit @heat, @pan)
    news.steps = proof_only(news.steps + [Step { before, after: drop, temperature }])
    steam += before.volume - drop.volume
    if drop.volume > 0 { left.push(drop) }
    if drop.volume < before.volume { news.shrunk.push(drop) }
  }

  @drops = left
  @steamed += steam
  news
}

// Takes a drop that has reached the cup. After a wrong amount, the cup gets fresh flour.
fn Griddle.serve(edit self) -> Drop? {
  claim (result is none) == not old @drops.any(drop => @pan.is_in_cup(drop.position))

  index = try @drops.find_where(drop => @pan.is_in_cup(drop.position))
  drop = @drops.remove(index)
  @served += drop.volume
  if @pan.order.judge(drop.volume) == :dough { @dough = drop.volume }
  drop
}

// Merges one pair of drops that touch. Any other pair has its turn a tick later.
fn Griddle.merge_touching(edit self) -> Merge? {
  (earlier, later) = try touching_pair(@drops)
  merge = Merge { first: @drops[earlier], second: @drops[later] }
  @drops[later] = merge.first.merged_with(merge.second)

  // The newer drop lurches forward as they join, and that's part of its passage too.
  @heat.cool_behind(
    cell_under(merge.second.position),
    cell_under(@drops[later].position),
    merge.second.chill(),
  )
  _ = @drops.remove(earlier)
  merge
}

fn touching_pair(drops: [Drop]) -> (Int, Int)? {
  for later in 0..drops.size {
    for earlier in 0..later {
      if drops[earlier].touches(drops[later]) { return (earlier, later) }
    }
  }

  none
}
