// Puts the whole picture together, from the metal up.
import browser
import ../rules/drop { Drop }
import ../rules/pull { Pull }
import ../rules/round { Round }
import ../rules/shot { Shot }
import ../rules/track { Track }
import ../rules/griddle { Griddle }
import ./brush { Pen }
import ./cup
import ./guides
import ./metal
import ./water

// The shot that's being lined up, the start of its track, and any tracks that the chef has shown.
pub data Aiming { shot: Shot, guide: Track, pull: Pull?, hints: [Track] }

pub fn draw(pen: Pen, round: Round, aiming: Aiming, seconds: F64) {
  draw_griddle(pen, round.griddle, seconds, track: round.track)
  if round.griddle.can_flick() { draw_aiming(pen, round.griddle, aiming, seconds) }
}

pub fn draw_griddle(pen: Pen, griddle: Griddle, seconds: F64, track: Track = Track {}) {
  metal.draw_heat(pen, griddle.heat)
  for ridges in griddle.pan.ridges { metal.draw_ridges(pen, ridges, seconds) }
  guides.draw_last_track(pen, track)
  metal.draw_rims(pen, griddle.pan.rims)
  metal.draw_edge(pen)
  cup.draw_cup(pen, griddle.pan, griddle.dough)
  water.draw_dropper(pen, griddle.pan.dropper)
  for drop in griddle.drops {
    water.draw_drop(pen, drop, griddle.contact_of(drop), seconds)
  }
}

fn draw_aiming(pen: Pen, griddle: Griddle, aiming: Aiming, seconds: F64) {
  for hint in aiming.hints { guides.draw_hint(pen, hint) }
  guides.draw_guide(pen, aiming.guide)
  if aiming.pull is some(pull) { guides.draw_pull(pen, pull) }
  waiting = Drop { id: 0, position: griddle.pan.dropper, volume: aiming.shot.size }
  water.draw_drop(pen, waiting, griddle.contact_of(waiting), seconds)
}
