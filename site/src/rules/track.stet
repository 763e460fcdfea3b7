// Where a drop has been, or where it's about to go.
import ./dish { Dish }
import ./griddle { Griddle }
import ./heat { Contact }
import ./shot { Shot }
import ./vector { Vector }

const footprint_spacing = 14.0

pub data Footprint { position: Vector, contact: Contact }

pub data Track { footprints: List<Footprint> = [] }

// Adds a footprint for the drop with this id, if it has moved far enough from the last one.
pub fn Track.follow(edit self, griddle: Griddle, id: Int?) {
  drop = griddle.drops.first_where(drop => drop.id == id) else return
  if @footprints.last() is some(last)
      and last.position.distance_to(drop.position) < footprint_spacing {
    return
  }

  @footprints.push(Footprint { position: drop.position, contact: griddle.contact_of(drop) })
}

// The first ticks of a shot. They're played on a copy of the griddle, by the same rules as the real
// one.
pub fn foresee(griddle: Griddle, shot: Shot, ticks: Int) -> Track {
  var track = Track {}
  if not griddle.can_flick() { return track }

  var rehearsal = copy griddle
  rehearsal.flick(shot)
  id = rehearsal.drops.last()?.id
  for _ in 0..ticks {
    if not rehearsal.is_busy() { break }
    track.follow(rehearsal, id)
    _ = rehearsal.tick()
  }

  track
}

// The shots of a recipe that fill the cup with this index, and the whole track of each. Any before
// the last leave water for it to gather.
pub data Way { cup: Int, shots: List<Shot>, tracks: List<Track> }

// The way to each cup, in the order that the dish's recipe fills them.
pub fn recipe_ways(dish: Dish) -> List<Way> {
  var ways = List<Way>(), shots = List<Shot>(), tracks = List<Track>()
  var griddle = dish.after([])
  for shot in dish.recipe {
    shots.push(shot)
    tracks.push(foresee(griddle, shot, Int.max_value()))
    open = griddle.open_cups()
    griddle.flick(shot)
    griddle.play_out()
    if open.first_where(cup => not griddle.is_open(cup)) is some(cup) {
      ways.push(Way { cup, shots: replace(edit shots, []), tracks: replace(edit tracks, []) })
    }
  }

  ways
}
