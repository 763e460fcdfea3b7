// One go at a dish, from a fresh griddle until every cup has dough, with a record of its flicks.
import ./dish { Dish }
import ./drop { Drop, Volume }
import ./griddle { Griddle, ticked }
import ./news { News, Serving, is_among, is_ended_by, is_serving_to }
import ./shot { Shot }
import ./track { Track }

pub type Ending =
  | under_way
  | in_cup(cup: Int, volume: Volume)
  | at_rest(volume: Volume)
  | boiled_away

pub data Attempt { shot: Shot, ending: Ending = :under_way }

pub type Round {
  pub readonly dish: Dish,
  pub readonly griddle: Griddle,
  pub readonly attempts: List<Attempt> = [],
  // Where the latest flick has gone.
  pub readonly track: Track = Track {},
  // For each cup, the flick that last filled it, in this round or before a reheat.
  pub readonly fillers: List<Shot?>,
  // A drop that merges keeps the newer id, so this follows the flicked drop to its end.
  flicked_id: Int? = none,
}
  // The griddle is the dish's, and every flick on it is on record.
  claim identical(@griddle.pan, @dish.pan)
  claim @attempts.size == @griddle.flicks
  claim @fillers.size == @dish.pan.cups.size
  claim (@flicked_id is none) == @attempts.is_empty()
  claim if @flicked_id is some(id) {
    every drop in @griddle.drops { drop.id <= id }
  }
  claim if @attempts.last() is some(latest) { agrees_with(latest.ending, @griddle, @flicked_id) }
  // Only a tick changes the heat, and only a flick adds a record. That goes for later methods too.
  claim every method except [tick] { identical(@griddle.heat, old @griddle.heat) }
  claim every method except [flick] { @attempts.size == old @attempts.size }
  // Nothing but a tick changes a flick's result, a cup's dough or the shot that's kept for it.
  claim every method except [tick] {
    @griddle.doughs == old @griddle.doughs and @fillers == old @fillers
  }
  claim every method except [tick] { @attempts[..old @attempts.size] == old @attempts[..] }
  claim every method { identical(@dish, old @dish) }

// A flick's drop is on the griddle if it came to rest, and not if it ended in another way.
spec fn agrees_with(ending: Ending, griddle: Griddle, id: Int?) -> Bool {
  match ending {
    :under_way => true
    :at_rest(volume) => not griddle.is_busy()
      and any drop in griddle.drops { drop.id == id and drop.volume == volume }
    :in_cup(_, _) | :boiled_away => every drop in griddle.drops { drop.id != id }
  }
}

pub fn Round.new(dish: Dish) -> Round {
  claim is_fresh(result, dish)
  claim every filler in result.fillers { filler is none }

  Round { dish, griddle: Griddle(dish.pan), fillers: List.filled(dish.pan.cups.size, none) }
}

pub spec fn is_fresh(round: Round, dish: Dish) -> Bool {
  identical(round.dish, dish)
    and identical(round.griddle, Griddle(dish.pan))
    and round.attempts.is_empty()
}

// A fresh griddle for the same dish. The last track stays, so that a near miss is easy to mend,
// and so do the shots that filled cups.
pub fn Round.reheated(self) -> Round {
  claim is_fresh(result, @dish) and result.fillers == @fillers

  Round { ..Round(@dish), track: @track, fillers: @fillers }
}

// A fresh griddle whose cups already keep these shots. Returns none unless there's one for each.
pub fn Round.with_fillers(dish: Dish, fillers: [Shot?]) -> Round? {
  claim (result is none) == (fillers.size != dish.pan.cups.size)
  claim if result is some(round) { is_fresh(round, dish) and round.fillers == fillers }

  if fillers.size != dish.pan.cups.size { return none }
  Round { ..Round(dish), fillers }
}

// The drop that was flicked last, while it's still on the griddle.
pub fn Round.flicked_drop(self) -> Drop? {
  claim if result is some(drop) {
    drop.id == @flicked_id and is_among(drop, @griddle.drops)
  } else {
    every drop in @griddle.drops { drop.id != @flicked_id }
  }

  @griddle.drops.first_where(drop => drop.id == @flicked_id)
}

// Returns false, and does nothing, if a drop is under way or every cup is made.
pub fn Round.flick(edit self, shot: Shot) -> Bool {
  claim result == old @griddle.can_flick()
  claim if not result { identical(self, old self) }

  // The new record is of this shot, and follows the drop that it poured.
  claim if result {
    @attempts == old @attempts + [Attempt { shot, ending: :under_way }]
      and @griddle.drops.last() is some(drop)
      and drop.id == @flicked_id
      and drop.volume == shot.size
      and identical(drop.position, @dish.pan.dropper)
      and identical(drop.velocity, shot.velocity())
  }

  if not @griddle.can_flick() { return false }
  @griddle.flick(shot)
  @flicked_id = @griddle.drops.last()?.id
  @attempts.push(Attempt { shot })
  @track = Track {}
  true
}

pub fn Round.tick(edit self) -> News {
  // It's one tick of the griddle, so all that `Griddle.tick` claims holds here too.
  claim identical((@griddle, result), ticked(old @griddle))
  claim @flicked_id == old @flicked_id

  // Only the latest flick's result changes, and only while that's under way.
  claim every index, was in old @attempts {
    @attempts[index].shot == was.shot
      and (@attempts[index].ending == was.ending
        or (index == @attempts.size - 1 and was.ending == :under_way))
  }

  // It arrives just when a cup takes its own drop. Failing that, it ends when the shot does.
  claim if old @attempts.last()?.ending == :under_way and @attempts.last() is some(latest) {
    if any serving in result.served { serving.drop.id == @flicked_id } {
      any serving in result.served {
        serving.drop.id == @flicked_id
          and latest.ending == :in_cup(serving.cup, serving.drop.volume)
      }
    } else {
      latest.ending is not :in_cup(_, _) and (latest.ending == :under_way) == @griddle.is_busy()
    }
  }

  // Its drop can only leave the griddle by a cup or by boiling dry, and never by a merge.
  claim if old @flicked_drop() is not none and @flicked_drop() is none {
    is_ended_by(result, @flicked_id)
  }

  // A cup keeps the flick that's in play as it makes dough, and no other.
  claim every cup, was in old @fillers {
    is_filled = old @griddle.is_open(cup) and not @griddle.is_open(cup)
    @fillers[cup] == if is_filled { old @attempts.last()?.shot } else { was }
  }

  @track.follow(@griddle, @flicked_id)
  news = @griddle.tick()
  note_fillers(edit @fillers, news.served, @griddle, @attempts.last()?.shot)
  if news.served.first_where(serving => serving.drop.id == @flicked_id) is some(serving) {
    end_latest(edit @attempts, :in_cup(serving.cup, serving.drop.volume))
  } else if not @griddle.is_busy() {
    ending: Ending = if @flicked_drop() is some(drop) {
      :at_rest(drop.volume)
    } else {
      :boiled_away
    }

    end_latest(edit @attempts, ending)
  }

  news
}

fn note_fillers(edit fillers: List<Shot?>, servings: [Serving], griddle: Griddle, shot: Shot?) {
  claim fillers.size == old fillers.size
  claim every cup, was in old fillers {
    fillers[cup]
      == if is_serving_to(cup, servings) and not griddle.is_open(cup) { shot } else { was }
  }

  for serving in servings {
    if not griddle.is_open(serving.cup) { fillers[serving.cup] = shot }
  }
}

fn end_latest(edit attempts: List<Attempt>, ending: Ending) {
  if edit attempts.last() is some(attempt) and attempt.ending == :under_way {
    attempt.ending = ending
  }
}
