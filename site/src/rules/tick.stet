// One tick of a shot, and then its four stages in order.
part of griddle

// Each comment here is a rule of README.md, with the claims that make it up below it.
// tick_claims.stet spells those out, in the same order.
pub fn Griddle.tick(edit self) -> News {
  // A drop glides or sizzles by the temperature directly beneath it.
  claim if old @is_busy() { are_steps_of(result.steps, old @drops, old @heat, @pan) }
  claim every step in result.steps { step.temperature == old @heat.under(step.before.position) }

  // Volume is in whole units, and never grows except by merging.
  claim grows_only_by_merging(old self, self, result)
  claim @drops.sum(drop => drop.volume) <= old @drops.sum(drop => drop.volume)
  claim merges_drops_that_touch(old self, self, result)
  claim makes_no_drop_from_nothing(old self, self, result)
  claim loses_no_drop(self, result)

  // Every passage cools the metal a little.
  claim lands_what_is_owed(old self, self, result)
  claim charges_only_passages(old self, self, result) by {
    owing_is_charging(old self, self, result)
  }

  // The heat map shows what the next shot will meet.
  claim if not old @is_busy() { identical(self, old self) }
  claim if @is_busy() { identical(@heat, old @heat) }
  claim every cell: Cell { @heat.of(cell) <= old @heat.of(cell) }

  // A drop must reach the cup with the right amount.
  claim serves_drops_in_open_cups(old self, self, result)
  claim removes_served_drops(self, result)
  claim judges_by_each_range(old self, self, result)
  claim are_separate(result.served)

  // A cup makes dough once.
  claim changes_only_served_cups(old self, self, result)
  claim keeps_dough(old self, self)

  // Every shot ends.
  claim if old @is_busy() { @drops.sum(life_of) < old @drops.sum(life_of) }

  // The ticket says what became of each flick.
  claim follows_newest_drop(old self, self, result)

  if not @is_busy() { return News {} }
  var news = @advance_drops()
  news.served = @serve_all()
  news.merge = @merge_touching()
  @land_if_over()
  news
}

// Boils and moves each drop, by step.stet.
fn Griddle.advance_drops(edit self) -> News {
  claim are_steps_of(result.steps, old @drops, @heat, @pan)
  claim every cell: Cell {
    @owed.of(cell) == old @owed.of(cell) + chill_from_steps(result.steps, cell)
  }

  claim @drops.sum(drop => drop.volume) <= old @drops.sum(drop => drop.volume)
  claim @drops.sum(life_of) + old @drops.size <= old @drops.sum(life_of)
  claim every drop in @drops {
    is_result_of(drop, result.steps) and has_not_grown(drop, old @drops)
  }

  claim every step in result.steps { step.after.volume == 0 or is_among(step.after, @drops) }

  var news = News {}, left = List<Drop>(), steam = 0
  for index, before in @drops {
    invariant left.sum(drop => drop.volume) + steam == @drops[..index].sum(drop => drop.volume)
    invariant steam >= 0
    invariant left.sum(life_of) + index <= @drops[..index].sum(life_of)

    // The steps so far were all taken over the same heat, and have only added to what's owed.
    invariant are_steps_of(news.steps, @drops[..index], @heat, @pan) and every cell: Cell {
      @owed.of(cell) == old @owed.of(cell) + chill_from_steps(news.steps, cell)
    }

    var drop = before
    spec temperature = @heat.under(before.position)
    news.impact += advance(edit drop, @heat, edit @owed, @pan)
    news.steps = proof_only(news.steps + [Step { before, after: drop, temperature }])
    steam += before.volume - drop.volume
    if drop.volume > 0 { left.push(drop) }
    if drop.volume < before.volume { news.shrunk.push(drop) }
  }

  @drops = left
  @steamed += steam
  news
}

// Gives each open cup its turn to take a drop.
fn Griddle.serve_all(edit self) -> List<Serving> {
  claim identical(@pan, old @pan) and identical(@heat, old @heat) and identical(@owed, old @owed)
  claim @flicks == old @flicks and @next_id == old @next_id
  claim are_separate(result) and is_shared_out(old @drops, @drops, result)
  claim every serving in result { is_judged(serving, @pan, old @doughs, @doughs) }
  claim every cup, dough in old @doughs { is_serving_to(cup, result) or @doughs[cup] == dough }
  claim every drop in @drops {
    every index, cup in @pan.cups {
      if old @doughs[index] is none and cup.holds(drop.position) { is_serving_to(index, result) }
    }
  }

  claim @drops.sum(drop => drop.volume) <= old @drops.sum(drop => drop.volume)
  claim @drops.sum(life_of) <= old @drops.sum(life_of)

  var servings = List<Serving>()
  for cup in 0..@pan.cups.size {
    invariant are_separate(servings) and is_shared_out(old @drops, @drops, servings)
    invariant every serving in servings {
      serving.cup < cup and is_judged(serving, @pan, old @doughs, @doughs)
    }

    invariant every index, dough in old @doughs {
      is_serving_to(index, servings) or @doughs[index] == dough
    }

    invariant @drops.sum(drop => drop.volume) <= old @drops.sum(drop => drop.volume)

    if @is_open(cup) and @serve(cup) is some(drop) { servings.push(Serving { cup, drop }) }
  }

  servings
}

// Takes a drop that has reached this cup. After a wrong amount, the cup gets fresh flour.
fn Griddle.serve(edit self, cup: Int) -> Drop? {
  claim (result is none) == not old @drops.any(drop => @pan.cups[cup].holds(drop.position))
  claim if result is some(served) {
    is_among(served, old @drops) and every drop in @drops { drop.id != served.id }
  }

  claim every drop in @drops { is_among(drop, old @drops) }
  claim every drop in old @drops { is_among(drop, @drops) or identical(result, some(drop)) }
  claim @drops.sum(life_of) <= old @drops.sum(life_of)

  index = try @drops.find_where(drop => @pan.cups[cup].holds(drop.position))
  drop = @drops.remove(index)
  @served += drop.volume
  if @pan.cups[cup].order.judge(drop.volume) == :dough { @doughs[cup] = drop.volume }
  drop
}

// Merges one pair of drops that touch. Any other pair has its turn a tick later.
fn Griddle.merge_touching(edit self) -> Merge? {
  claim if result is some(merge) {
    is_among(merge.first, old @drops)
      and is_among(merge.second, old @drops)
      and merge.first.id < merge.second.id
      and merge.first.touches(merge.second)
      and is_among(merge.first.merged_with(merge.second), @drops)
      and every drop in @drops { drop.id != merge.first.id }
  } else {
    are_apart(@drops) and identical(self, old self)
  }

  claim @drops.last()?.id == old @drops.last()?.id
  claim @steamed == old @steamed and @served == old @served and @poured == old @poured
  claim every cell: Cell {
    @owed.of(cell) == old @owed.of(cell) + chill_from_merge(result, cell)
  }

  claim every drop in @drops { is_among(drop, old @drops) or is_whole_of(drop, result) }
  claim every drop in old @drops { is_among(drop, @drops) or is_part_of(drop, result) }
  claim every drop in @drops {
    has_not_grown(drop, old @drops)
      or (result is some(merge) and is_made_by(drop, merge, old @drops))
  }

  claim @drops.sum(life_of) <= old @drops.sum(life_of)

  (earlier, later) = try touching_pair(@drops)
  merge = Merge { first: @drops[earlier], second: @drops[later] }
  whole = merge.first.merged_with(merge.second)

  // Both drops lurch as they join, and that's part of their passage too.
  to = cell_under(whole.position)
  @owed.add_behind(cell_under(merge.first.position), to, merge.first.chill())
  @owed.add_behind(cell_under(merge.second.position), to, merge.second.chill())
  @drops[later] = whole
  _ = @drops.remove(earlier)
  merge
}

// Lands the cooling that's owed, once the shot is over.
fn Griddle.land_if_over(edit self) {
  // The metal under each drop keeps its heat, so this can't set one sizzling.
  claim every drop in @drops { @heat.under(drop.position) == old @heat.under(drop.position) }
  claim @is_busy() == old @is_busy()
  claim if @is_busy() { identical(self, old self) }
  claim every cell: Cell {
    if @is_busy() or is_covered(cell, @drops) {
      @heat.of(cell) == old @heat.of(cell) and @owed.of(cell) == old @owed.of(cell)
    } else {
      @heat.of(cell) == max(100, old @heat.of(cell) - old @owed.of(cell)) and @owed.of(cell) == 0
    }
  }

  if not @is_busy() { @owed.land(edit @heat, @drops) }
}

fn touching_pair(drops: [Drop]) -> (Int, Int)? {
  claim (result is none) == are_apart(drops)
  claim if result is some((earlier, later)) {
    0 <= earlier < later < drops.size and drops[earlier].touches(drops[later])
  }

  for later in 0..drops.size {
    for earlier in 0..later {
      if drops[earlier].touches(drops[later]) { return (earlier, later) }
    }
  }

  none
}
