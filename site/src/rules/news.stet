// What happens in one tick, and the terms in which the claims about that are written.
import ./drop { Drop, Volume }
import ./heat { Cell, Heat }
import ./pan { Pan }
import ./step { Step, chill_from_steps, is_by_its_temperature, leaves }

pub data Merge { first: Drop, second: Drop }

// A drop, and the index of the cup that took it.
pub data Serving { cup: Int, drop: Drop }

// What happened in one tick, for the page to show and sound.
pub data News {
  impact: F64 = 0.0,
  // The drops that lost a unit, including any that lost its last.
  shrunk: List<Drop> = [],
  merge: Merge? = none,
  served: List<Serving> = [],
  // Each drop's step, from the oldest drop to the newest.
  steps: ProofOnly<List<Step>> = proof_only([]),
}

// Whether `drop` is one of `earlier`, with no more water than it had then.
pub spec fn has_not_grown(drop: Drop, earlier: [Drop]) -> Bool {
  any before in earlier { before.id == drop.id and drop.volume <= before.volume }
}

pub spec fn is_made_by(drop: Drop, merge: Merge, earlier: [Drop]) -> Bool {
  has_not_grown(merge.first, earlier)
    and has_not_grown(merge.second, earlier)
    and merge.first.id != merge.second.id
    and merge.first.touches(merge.second)
    and drop.volume == merge.first.volume + merge.second.volume
}

// Whether each drop took one step, by the temperature of the cell beneath it.
pub spec fn are_steps_of(steps: [Step], drops: [Drop], heat: Heat, pan: Pan) -> Bool {
  steps.size == drops.size and every turn, step in steps {
    identical(step.before, drops[turn])
      and step.after.id == step.before.id
      and step.temperature == heat.under(step.before.position)
      and is_by_its_temperature(step, pan)
  }
}

// The degrees that it costs a cell when either drop, or both, lurch off it into a merge.
pub spec fn chill_from_merge(merge: Merge?, cell: Cell) -> Int {
  Merge { first, second } = merge else return 0
  whole = first.merged_with(second)
  (if leaves(first, whole, cell) { first.chill() } else { 0 })
    + (if leaves(second, whole, cell) { second.chill() } else { 0 })
}

pub spec fn chill_from(news: News, cell: Cell) -> Int {
  chill_from_steps(news.steps, cell) + chill_from_merge(news.merge, cell)
}

pub spec fn is_passed(cell: Cell, news: News) -> Bool {
  (any step in news.steps { leaves(step.before, step.after, cell) })
    or (news.merge is some(Merge { first, second })
      and (leaves(first, first.merged_with(second), cell)
        or leaves(second, first.merged_with(second), cell)))
}

// Whether one of these steps left a drop just like this one.
pub spec fn is_result_of(drop: Drop, steps: [Step]) -> Bool {
  any step in steps { identical(step.after, drop) }
}

pub spec fn is_among(drop: Drop, drops: [Drop]) -> Bool {
  any other in drops { identical(other, drop) }
}

pub spec fn is_part_of(drop: Drop, merge: Merge?) -> Bool {
  merge is some(pair) and (identical(drop, pair.first) or identical(drop, pair.second))
}

pub spec fn is_whole_of(drop: Drop, merge: Merge?) -> Bool {
  merge is some(pair) and identical(drop, pair.first.merged_with(pair.second))
}

pub spec fn are_apart(drops: [Drop]) -> Bool {
  every later in 0..drops.size {
    every earlier in 0..later { not drops[earlier].touches(drops[later]) }
  }
}

pub spec fn is_served(drop: Drop, servings: [Serving]) -> Bool {
  any serving in servings { identical(serving.drop, drop) }
}

pub spec fn is_serving_to(cup: Int, servings: [Serving]) -> Bool {
  any serving in servings { serving.cup == cup }
}

// Whether the cup was open and had the drop in it, and made dough just if that was in its own
// range.
pub spec fn is_judged(serving: Serving, pan: Pan, before: [Volume?], after: [Volume?]) -> Bool {
  Serving { cup, drop } = serving
  0 <= cup < pan.cups.size
    and before[cup] is none
    and drop.volume > 0
    and pan.cups[cup].holds(drop.position)
    and if (drop.volume - pan.cups[cup].order.ideal).abs() <= pan.cups[cup].order.leeway {
      after[cup] == drop.volume
    } else {
      after[cup] is none
    }
}

// Whether each of these drops is either left or served, and no other is.
pub spec fn is_shared_out(drops: [Drop], left: [Drop], servings: [Serving]) -> Bool {
  (every drop in drops { is_among(drop, left) or is_served(drop, servings) })
    and (every drop in left { is_among(drop, drops) })
    and every serving in servings {
      is_among(serving.drop, drops) and every drop in left { drop.id != serving.drop.id }
    }
}

// Whether no cup takes two drops, and no drop goes into two cups.
pub spec fn are_separate(servings: [Serving]) -> Bool {
  every later in 0..servings.size {
    every earlier in 0..later {
      servings[earlier].cup < servings[later].cup
        and servings[earlier].drop.id != servings[later].drop.id
    }
  }
}

// Whether the drop with this id went into a cup, or boiled dry.
pub spec fn is_ended_by(news: News, id: Int?) -> Bool {
  (any serving in news.served { serving.drop.id == id })
    or any step in news.steps { step.after.id == id and step.after.volume == 0 }
}
