// What the claims on `Griddle.tick` mean. Each is about the griddle before a tick, the griddle
// after it, and that tick's news. Their smaller terms are in news.stet.
part of griddle

// The griddle a tick later, and that tick's news, for claims to compare with.
pub fn ticked(griddle: Griddle) -> (Griddle, News) {
  var next = griddle
  news = next.tick()
  (next, news)
}

// A drop never grows, except that two which touch become one with the water of both.
spec fn grows_only_by_merging(before: Griddle, after: Griddle, news: News) -> Bool {
  every drop in after.drops {
    has_not_grown(drop, before.drops)
      or (news.merge is some(merge) and is_made_by(drop, merge, before.drops))
  }
}

// Two drops merge whenever any touch, and the one that they make takes the place of both.
spec fn merges_drops_that_touch(before: Griddle, after: Griddle, news: News) -> Bool {
  if news.merge is some(merge) {
    is_result_of(merge.first, news.steps)
      and is_result_of(merge.second, news.steps)
      and merge.first.id < merge.second.id
      and merge.first.touches(merge.second)
      and is_among(merge.first.merged_with(merge.second), after.drops)
      and every drop in after.drops { drop.id != merge.first.id }
  } else {
    not before.is_busy() or are_apart(after.drops)
  }
}

// Each drop is what a step or a merge has left.
spec fn makes_no_drop_from_nothing(before: Griddle, after: Griddle, news: News) -> Bool {
  not before.is_busy() or every drop in after.drops {
    is_result_of(drop, news.steps) or is_whole_of(drop, news.merge)
  }
}

// A drop that still has water is on the griddle, in a cup, or part of a merge.
spec fn loses_no_drop(after: Griddle, news: News) -> Bool {
  every step in news.steps {
    step.after.volume == 0
      or is_among(step.after, after.drops)
      or is_served(step.after, news.served)
      or is_part_of(step.after, news.merge)
  }
}

// A cell is owed the chill of each drop that left it, and nothing else. That lands, just once, when
// a shot ends with the cell uncovered.
spec fn lands_what_is_owed(before: Griddle, after: Griddle, news: News) -> Bool {
  every cell: Cell {
    due = before.owed.of(cell) + chill_from(news, cell)
    if before.is_busy() and not after.is_busy() and not is_covered(cell, after.drops) {
      after.heat.of(cell) == max(100, before.heat.of(cell) - due) and after.owed.of(cell) == 0
    } else {
      after.heat.of(cell) == before.heat.of(cell) and after.owed.of(cell) == due
    }
  }
}

// No passage is free, and no metal is in for any cooling unless a drop has left it.
spec fn charges_only_passages(before: Griddle, after: Griddle, news: News) -> Bool {
  every cell: Cell {
    if is_passed(cell, news) {
      after.cooled(cell) <= max(100, before.cooled(cell) - 6)
    } else {
      after.cooled(cell) == before.cooled(cell)
    }
  }
}

// A cell's temperature once all that it's owed has landed.
spec fn Griddle.cooled(self, cell: Cell) -> Int { max(100, @heat.of(cell) - @owed.of(cell)) }

// The second of those claims follows from the first.
proof fn owing_is_charging(before: Griddle, after: Griddle, news: News) {
  require lands_what_is_owed(before, after, news)
  claim charges_only_passages(before, after, news)
}

// However a cell comes to be uncovered, it pays for that, unless a cup took the drop.
pub proof fn uncovering_is_never_free(griddle: Griddle, cell: Cell) {
  spec next = ticked(griddle).0
  spec news = ticked(griddle).1

  require is_covered(cell, griddle.drops) and not is_covered(cell, next.drops)

  claim next.cooled(cell) <= max(100, griddle.cooled(cell) - 6)
    or any serving in news.served { is_covering(serving.drop, cell) }

  prove any step in news.steps { is_covering(step.before, cell) }
  prove is_passed(cell, news) or any serving in news.served { is_covering(serving.drop, cell) }
}

// An open cup takes a drop whenever a step ends in it.
spec fn serves_drops_in_open_cups(before: Griddle, after: Griddle, news: News) -> Bool {
  every step in news.steps {
    every index, cup in after.pan.cups {
      if before.doughs[index] is none and step.after.volume > 0 and cup.holds(step.after.position) {
        is_serving_to(index, news.served) or is_served(step.after, news.served)
      }
    }
  }
}

// A drop that a cup takes has come there by a step, and is off the griddle.
spec fn removes_served_drops(after: Griddle, news: News) -> Bool {
  every serving in news.served {
    is_result_of(serving.drop, news.steps)
      and every drop in after.drops { drop.id != serving.drop.id }
  }
}

// A cup takes a drop only while it's open, and makes dough just when that drop is in its own range.
spec fn judges_by_each_range(before: Griddle, after: Griddle, news: News) -> Bool {
  every serving in news.served {
    is_judged(serving, after.pan, before.doughs, after.doughs)
      and has_not_grown(serving.drop, before.drops)
  }
}

// A cup that takes no drop is as it was.
spec fn changes_only_served_cups(before: Griddle, after: Griddle, news: News) -> Bool {
  every cup, dough in before.doughs {
    is_serving_to(cup, news.served) or after.doughs[cup] == dough
  }
}

// Dough that has been made is never lost or made again.
spec fn keeps_dough(before: Griddle, after: Griddle) -> Bool {
  every cup, dough in before.doughs { dough is none or after.doughs[cup] == dough }
}

// This falls with every tick of a shot. A drop counts for a unit more than it holds, since two that
// merge forget a part of a unit's heat.
pub spec fn life_of(drop: Drop) -> Int { doses_left(drop) + doses_per_unit }

// The newest drop keeps its id through any merge, so that a round can follow it.
spec fn follows_newest_drop(before: Griddle, after: Griddle, news: News) -> Bool {
  newest = before.drops.last() else return true
  is_ended_by(news, newest.id) or any drop in after.drops { drop.id == newest.id }
}
