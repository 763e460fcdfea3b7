// A griddle in play: its heat, the drops on it, and what has reached the cups.
import ./burner
import ./cooling { Cooling, is_covered, is_covering }
import ./drop { Drop, Volume, doses_left, doses_per_unit }
import ./heat { Cell, Contact, Heat, cell_under, contact_at }
import ./news {
  Merge, News, Serving, are_apart, are_separate, are_steps_of, chill_from, chill_from_merge,
  has_not_grown, is_among, is_ended_by, is_judged, is_made_by, is_part_of, is_passed, is_result_of,
  is_served, is_serving_to, is_shared_out, is_whole_of,
}
import ./pan { Pan }
import ./shot { Shot }
import ./step { Step, advance, chill_from_steps }
import ./vector { Vector }

pub type Griddle {
  pub readonly pan: Pan,
  pub readonly heat: Heat,
  // Cooling waits here until a shot ends with its cell uncovered.
  owed: Cooling = Cooling(),
  pub readonly drops: List<Drop> = [],
  pub readonly flicks: Int = 0,
  // For each cup, the water that made its dough. A cup is open until some has.
  pub readonly doughs: List<Volume?>,
  next_id: Int = 0,
  poured: Int = 0,
  steamed: Int = 0,
  served: Int = 0,
}
  // Every unit that was poured is in a drop, in the air or in a cup.
  claim @poured == @drops.sum(drop => drop.volume) + @steamed + @served
  claim every drop in @drops { drop.volume > 0 and drop.id < @next_id }
  claim every later in 0..@drops.size {
    every earlier in 0..later { @drops[earlier].id < @drops[later].id }
  }
  claim @doughs.size == @pan.cups.size
  claim every cup, dough in @doughs {
    if dough is some(volume) { @pan.cups[cup].order.judge(volume) == :dough }
  }
  // Only ticks change the heat or what it's owed, or make dough, whatever methods are added later.
  claim every pub method except [tick, play_out] {
    identical(@heat, old @heat) and identical(@owed, old @owed) and @doughs == old @doughs
  }

pub fn Griddle.new(pan: Pan) -> Griddle {
  claim identical(result.heat, burner.heat_from(pan.burners))
  claim every cell: Cell { result.owed.of(cell) == 0 }
  claim identical(result.pan, pan) and result.flicks == 0
  claim every dough in result.doughs { dough is none }
  claim result.drops.map(drop => drop.volume) == pan.beads.map(bead => bead.volume)

  var griddle = Griddle {
    pan,
    heat: burner.heat_from(pan.burners),
    doughs: List.filled(pan.cups.size, none),
  }

  for bead in pan.beads { griddle.pour(bead.volume, bead.position, Vector {}) }
  griddle
}

fn Griddle.pour(edit self, volume: Volume, position: Vector, velocity: Vector) {
  require volume > 0

  @drops.push(Drop { id: @next_id, position, velocity, volume })
  @next_id += 1
  @poured += volume
}

pub fn Griddle.contact_of(self, drop: Drop) -> Contact { contact_at(@heat.under(drop.position)) }

pub fn Griddle.is_open(self, cup: Int) -> Bool { @doughs[cup] is none }

pub fn Griddle.open_cups(self) -> List<Int> {
  claim every cup: Int {
    result.has(cup) == (0 <= cup < @pan.cups.size and @doughs[cup] is none)
  }

  List.filled_by(@doughs.size, cup => cup).filter(cup => @is_open(cup))
}

pub fn Griddle.is_won(self) -> Bool {
  claim result == every cup in 0..@pan.cups.size { @doughs[cup] is not none }

  @doughs.all(dough => dough is not none)
}

// Whether every cup has made dough with its ideal amount.
pub fn Griddle.is_ideal(self) -> Bool {
  every index, cup in @pan.cups { @doughs[index] == cup.order.ideal }
}

fn Griddle.is_in_open_cup(self, position: Vector) -> Bool {
  any index, cup in @pan.cups { @is_open(index) and cup.holds(position) }
}

// Time stands still between shots, so a drop that comes to rest on its steam waits for the next.
pub fn Griddle.is_busy(self) -> Bool {
  // Short of the last cup's dough, a shot is over just when no drop is moving, sizzling, on ridges,
  // in an open cup or touching another.
  claim result
    == (not @is_won()
      and not (are_apart(@drops) and every drop in @drops {
        not drop.speed() > 0.0
          and @heat.under(drop.position) >= 200
          and @pan.push_at(drop.position) == Vector {}
          and every index, cup in @pan.cups {
            @doughs[index] is not none or not cup.holds(drop.position)
          }
      }))

  not @is_won() and (@drops.any(drop => @is_unsettled(drop)) or touching_pair(@drops) is not none)
}

// A drop can have no speed at all as ridges turn it back, or as a merge leaves it in a cup.
fn Griddle.is_unsettled(self, drop: Drop) -> Bool {
  drop.speed() > 0.0
    or @contact_of(drop) == :sizzling
    or @pan.push_at(drop.position) != Vector {}
    or @is_in_open_cup(drop.position)
}

pub fn Griddle.can_flick(self) -> Bool { not @is_won() and not @is_busy() }

pub fn Griddle.flick(edit self, shot: Shot) {
  // The shot meets the very temperatures that were there while it was aimed.
  claim identical(@heat, old @heat)
  claim if old @can_flick() {
    @flicks == old @flicks + 1
      and @drops.size == old @drops.size + 1
      and identical(@drops[..old @drops.size], old @drops[..])
      and @drops[old @drops.size].volume == shot.size
  } else {
    identical(self, old self)
  }

  if not @can_flick() { return }
  @pour(shot.size, @pan.dropper, shot.velocity())
  @flicks += 1
}

// This falls with every tick of a shot. A drop counts for a unit more than it holds, since two that
// merge forget a part of a unit's heat.
pub spec fn life_of(drop: Drop) -> Int { doses_left(drop) + doses_per_unit }

// A cell's temperature once all that it's owed has landed.
spec fn Griddle.cooled(self, cell: Cell) -> Int { max(100, @heat.of(cell) - @owed.of(cell)) }

pub fn Griddle.tick(edit self) -> News {
  // Every drop boils and moves by the cell beneath it.
  claim if old @is_busy() { are_steps_of(result.steps, old @drops, old @heat, @pan) }

  // No temperature changes until the shot is over, so drops meet the heat that was on show.
  claim if @is_busy() { identical(@heat, old @heat) }
  claim every step in result.steps { step.temperature == old @heat.under(step.before.position) }

  // A cell is owed the chill of each drop that left it, and nothing else. That lands, just once,
  // when a shot ends with the cell uncovered.
  claim every cell: Cell {
    due = old @owed.of(cell) + chill_from(result, cell)
    if old @is_busy() and not @is_busy() and not is_covered(cell, @drops) {
      @heat.of(cell) == max(100, old @heat.of(cell) - due) and @owed.of(cell) == 0
    } else {
      @heat.of(cell) == old @heat.of(cell) and @owed.of(cell) == due
    }
  }

  // So no passage is free, and no metal is in for any cooling unless a drop has left it.
  claim every cell: Cell {
    if is_passed(cell, result) {
      @cooled(cell) <= max(100, old @cooled(cell) - 6)
    } else {
      @cooled(cell) == old @cooled(cell)
    }
  }

  // A drop never grows, except that two which touch become one with the water of both.
  claim every drop in @drops {
    has_not_grown(drop, old @drops)
      or (result.merge is some(merge) and is_made_by(drop, merge, old @drops))
  }

  claim @drops.sum(drop => drop.volume) <= old @drops.sum(drop => drop.volume)

  // Every tick of a shot boils something, which is why every shot ends.
  claim if old @is_busy() { @drops.sum(life_of) < old @drops.sum(life_of) }

  // Nothing changes while the player aims, and the metal never warms up again.
  claim if not old @is_busy() { identical(self, old self) }
  claim every cell: Cell { @heat.of(cell) <= old @heat.of(cell) }

  // A cup takes a drop only while it's open, and makes dough just when that drop is in its own
  // range.
  claim every serving in result.served {
    is_judged(serving, @pan, old @doughs, @doughs) and has_not_grown(serving.drop, old @drops)
  }

  claim are_separate(result.served)
  claim every cup, dough in old @doughs {
    is_serving_to(cup, result.served) or @doughs[cup] == dough
  }

  // Dough that has been made is never lost or made again.
  claim every cup, dough in old @doughs {
    if dough is not none { @doughs[cup] == dough }
  }

  // An open cup takes a drop whenever a step ends in it, and takes it off the griddle.
  claim every step in result.steps {
    every index, cup in @pan.cups {
      if old @doughs[index] is none and step.after.volume > 0 and cup.holds(step.after.position) {
        is_serving_to(index, result.served) or is_served(step.after, result.served)
      }
    }
  }

  claim every serving in result.served {
    is_result_of(serving.drop, result.steps) and every drop in @drops { drop.id != serving.drop.id }
  }

  // Two drops merge whenever any touch, and the one that they make takes the place of both.
  claim if result.merge is some(merge) {
    is_result_of(merge.first, result.steps)
      and is_result_of(merge.second, result.steps)
      and merge.first.id < merge.second.id
      and merge.first.touches(merge.second)
      and is_among(merge.first.merged_with(merge.second), @drops)
      and every drop in @drops { drop.id != merge.first.id }
  } else {
    not old @is_busy() or are_apart(@drops)
  }

  // Nothing else becomes of a drop. None appears from nowhere, and none is lost while it has water.
  claim if old @is_busy() {
    every drop in @drops {
      is_result_of(drop, result.steps) or is_whole_of(drop, result.merge)
    }
  }

  claim every step in result.steps {
    step.after.volume == 0
      or is_among(step.after, @drops)
      or is_served(step.after, result.served)
      or is_part_of(step.after, result.merge)
  }

  // The newest drop keeps its id through any merge.
  claim if old @drops.last() is some(newest) {
    is_ended_by(result, newest.id) or any drop in @drops { drop.id == newest.id }
  }

  if not @is_busy() { return News {} }
  var news = @advance_drops()
  spec newest = news.steps[news.steps.size - 1].after
  prove old @drops.last()?.id == newest.id
  prove newest.volume == 0 or is_among(newest, @drops)
  prove newest.volume == 0 or @drops.last()?.id == newest.id
  news.served = @serve_all()
  prove newest.volume == 0 or is_served(newest, news.served) or @drops.last()?.id == newest.id
  prove every drop in @drops { has_not_grown(drop, old @drops) }
  prove every step in news.steps {
    step.after.volume == 0 or is_among(step.after, @drops) or is_served(step.after, news.served)
  }

  news.merge = @merge_touching()
  prove is_ended_by(news, newest.id) or any drop in @drops { drop.id == newest.id }
  prove every serving in news.served {
    every drop in @drops { drop.id != serving.drop.id }
  }

  prove if news.merge is some(merge) {
    is_result_of(merge.first, news.steps) and is_result_of(merge.second, news.steps)
  }

  prove every cell: Cell {
    @owed.of(cell) == old @owed.of(cell) + chill_from(news, cell)
  }

  prove every cell: Cell {
    if is_passed(cell, news) { chill_from(news, cell) >= 6 } else { chill_from(news, cell) == 0 }
  } by {
    only_passages_chill(news, cell)
  }

  @land_if_over()
  prove every cell: Cell {
    @cooled(cell) == max(100, old @cooled(cell) - chill_from(news, cell))
  }

  news
}

proof fn only_passages_chill(news: News, cell: Cell) {
  claim if is_passed(cell, news) {
    chill_from(news, cell) >= 6
  } else {
    chill_from(news, cell) == 0
  }
}

// The griddle a tick later, and that tick's news, for claims to compare with.
pub fn ticked(griddle: Griddle) -> (Griddle, News) {
  var next = griddle
  news = next.tick()
  (next, news)
}

// However a cell comes to be uncovered, it pays for that, unless a cup took the drop.
pub proof fn uncovering_is_never_free(griddle: Griddle, cell: Cell) {
  spec next = ticked(griddle).0
  spec news = ticked(griddle).1

  require is_covered(cell, griddle.drops) and not is_covered(cell, next.drops)

  claim next.cooled(cell) <= max(100, griddle.cooled(cell) - 6)
    or any serving in news.served { is_covering(serving.drop, cell) }

  prove any step in news.steps { is_covering(step.before, cell) }
  prove is_passed(cell, news) or any serving in news.served { is_covering(serving.drop, cell) }
}

// Ticks until nothing moves.
pub fn Griddle.play_out(edit self) {
  claim terminates

  while @is_busy() {
    decreases @drops.sum(life_of)

    _ = @tick()
  }
}

fn Griddle.advance_drops(edit self) -> News {
  claim are_steps_of(result.steps, old @drops, @heat, @pan)
  claim every cell: Cell {
    @owed.of(cell) == old @owed.of(cell) + chill_from_steps(result.steps, cell)
  }

  claim @drops.sum(drop => drop.volume) <= old @drops.sum(drop => drop.volume)
  claim @drops.sum(life_of) + old @drops.size <= old @drops.sum(life_of)
  claim every drop in @drops {
    is_result_of(drop, result.steps) and has_not_grown(drop, old @drops)
  }

  claim every step in result.steps { step.after.volume == 0 or is_among(step.after, @drops) }

  var news = News {}, left = List<Drop>(), steam = 0
  for index, before in @drops {
    invariant left.sum(drop => drop.volume) + steam == @drops[..index].sum(drop => drop.volume)
    invariant steam >= 0
    invariant left.sum(life_of) + index <= @drops[..index].sum(life_of)

    // The steps so far were all taken over the same heat, and have only added to what's owed.
    invariant are_steps_of(news.steps, @drops[..index], @heat, @pan) and every cell: Cell {
      @owed.of(cell) == old @owed.of(cell) + chill_from_steps(news.steps, cell)
    }

    var drop = before
    spec temperature = @heat.under(before.position)
    news.impact += advance(edit drop, @heat, edit @owed, @pan)
    news.steps = proof_only(news.steps + [Step { before, after: drop, temperature }])
    steam += before.volume - drop.volume
    if drop.volume > 0 { left.push(drop) }
    if drop.volume < before.volume { news.shrunk.push(drop) }
  }

  @drops = left
  @steamed += steam
  news
}

// Gives each open cup its turn to take a drop.
fn Griddle.serve_all(edit self) -> List<Serving> {
  claim identical(@pan, old @pan) and identical(@heat, old @heat) and identical(@owed, old @owed)
  claim @flicks == old @flicks and @next_id == old @next_id
  claim are_separate(result) and is_shared_out(old @drops, @drops, result)
  claim every serving in result { is_judged(serving, @pan, old @doughs, @doughs) }
  claim every cup, dough in old @doughs { is_serving_to(cup, result) or @doughs[cup] == dough }
  claim every drop in @drops {
    every index, cup in @pan.cups {
      if old @doughs[index] is none and cup.holds(drop.position) { is_serving_to(index, result) }
    }
  }

  claim @drops.sum(drop => drop.volume) <= old @drops.sum(drop => drop.volume)
  claim @drops.sum(life_of) <= old @drops.sum(life_of)

  var servings = List<Serving>()
  for cup in 0..@pan.cups.size {
    invariant are_separate(servings) and is_shared_out(old @drops, @drops, servings)
    invariant every serving in servings {
      serving.cup < cup and is_judged(serving, @pan, old @doughs, @doughs)
    }

    invariant every index, dough in old @doughs {
      is_serving_to(index, servings) or @doughs[index] == dough
    }

    invariant @drops.sum(drop => drop.volume) <= old @drops.sum(drop => drop.volume)

    if @is_open(cup) and @serve(cup) is some(drop) { servings.push(Serving { cup, drop }) }
  }

  servings
}

// Takes a drop that has reached this cup. After a wrong amount, the cup gets fresh flour.
fn Griddle.serve(edit self, cup: Int) -> Drop? {
  claim (result is none) == not old @drops.any(drop => @pan.cups[cup].holds(drop.position))
  claim if result is some(served) {
    is_among(served, old @drops) and every drop in @drops { drop.id != served.id }
  }

  claim every drop in @drops { is_among(drop, old @drops) }
  claim every drop in old @drops { is_among(drop, @drops) or identical(result, some(drop)) }
  claim @drops.sum(life_of) <= old @drops.sum(life_of)

  index = try @drops.find_where(drop => @pan.cups[cup].holds(drop.position))
  drop = @drops.remove(index)
  @served += drop.volume
  if @pan.cups[cup].order.judge(drop.volume) == :dough { @doughs[cup] = drop.volume }
  drop
}

// Merges one pair of drops that touch. Any other pair has its turn a tick later.
fn Griddle.merge_touching(edit self) -> Merge? {
  claim if result is some(merge) {
    is_among(merge.first, old @drops)
      and is_among(merge.second, old @drops)
      and merge.first.id < merge.second.id
      and merge.first.touches(merge.second)
      and is_among(merge.first.merged_with(merge.second), @drops)
      and every drop in @drops { drop.id != merge.first.id }
  } else {
    are_apart(@drops) and identical(self, old self)
  }

  claim @drops.last()?.id == old @drops.last()?.id
  claim @steamed == old @steamed and @served == old @served and @poured == old @poured
  claim every cell: Cell {
    @owed.of(cell) == old @owed.of(cell) + chill_from_merge(result, cell)
  }

  claim every drop in @drops { is_among(drop, old @drops) or is_whole_of(drop, result) }
  claim every drop in old @drops { is_among(drop, @drops) or is_part_of(drop, result) }
  claim every drop in @drops {
    has_not_grown(drop, old @drops)
      or (result is some(merge) and is_made_by(drop, merge, old @drops))
  }

  claim @drops.sum(life_of) <= old @drops.sum(life_of)

  (earlier, later) = try touching_pair(@drops)
  merge = Merge { first: @drops[earlier], second: @drops[later] }
  whole = merge.first.merged_with(merge.second)

  // Both drops lurch as they join, and that's part of their passage too.
  to = cell_under(whole.position)
  @owed.add_behind(cell_under(merge.first.position), to, merge.first.chill())
  @owed.add_behind(cell_under(merge.second.position), to, merge.second.chill())
  @drops[later] = whole
  _ = @drops.remove(earlier)
  merge
}

fn Griddle.land_if_over(edit self) {
  // The metal under each drop keeps its heat, so this can't set one sizzling.
  claim every drop in @drops { @heat.under(drop.position) == old @heat.under(drop.position) }
  claim @is_busy() == old @is_busy()
  claim if @is_busy() { identical(self, old self) }
  claim every cell: Cell {
    if @is_busy() or is_covered(cell, @drops) {
      @heat.of(cell) == old @heat.of(cell) and @owed.of(cell) == old @owed.of(cell)
    } else {
      @heat.of(cell) == max(100, old @heat.of(cell) - old @owed.of(cell)) and @owed.of(cell) == 0
    }
  }

  if not @is_busy() { @owed.land(edit @heat, @drops) }
}

fn touching_pair(drops: [Drop]) -> (Int, Int)? {
  claim (result is none) == are_apart(drops)
  claim if result is some((earlier, later)) {
    0 <= earlier < later < drops.size and drops[earlier].touches(drops[later])
  }

  for later in 0..drops.size {
    for earlier in 0..later {
      if drops[earlier].touches(drops[later]) { return (earlier, later) }
    }
  }

  none
}
