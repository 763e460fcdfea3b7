// Puts the whole picture together, from the metal up.
import browser
import ../rules/drop { Drop }
import ../rules/pull { Pull }
import ../rules/round { Round }
import ../rules/shot { Shot }
import ../rules/track { Track }
import ../rules/griddle { Griddle }
import ./brush { Pen }
import ./cup
import ./guides
import ./metal
import ./water

// The shot that's being lined up, the start of its track, and any tracks that the chef has shown.
pub data Aiming { shot: Shot, guide: Track, pull: Pull?, hints: [Track] }

// The aids to aiming go beneath the drops, whose numbers the player needs.
pub fn draw(pen: Pen, round: Round, aiming: Aiming, seconds: F64) {
  griddle = round.griddle
  draw_pan(pen, griddle, round.track, seconds)
  if griddle.can_flick() { draw_aids(pen, aiming) }
  draw_drops(pen, griddle, seconds)
  if griddle.can_flick() {
    waiting = Drop { id: 0, position: griddle.pan.dropper, volume: aiming.shot.size }
    water.draw_drop(pen, waiting, griddle.contact_of(waiting), seconds)
  }
}

pub fn draw_griddle(pen: Pen, griddle: Griddle, seconds: F64) {
  draw_pan(pen, griddle, Track {}, seconds)
  draw_drops(pen, griddle, seconds)
}

fn draw_pan(pen: Pen, griddle: Griddle, track: Track, seconds: F64) {
  metal.draw_heat(pen, griddle.heat)
  for ridges in griddle.pan.ridges { metal.draw_ridges(pen, ridges, seconds) }
  guides.draw_last_track(pen, track)
  metal.draw_rims(pen, griddle.pan.rims)
  metal.draw_edge(pen)
  cup.draw_cup(pen, griddle.pan, griddle.dough)
  water.draw_dropper(pen, griddle.pan.dropper)
}

fn draw_aids(pen: Pen, aiming: Aiming) {
  for hint in aiming.hints { guides.draw_hint(pen, hint) }
  guides.draw_guide(pen, aiming.guide)
  if aiming.pull is some(pull) { guides.draw_pull(pen, pull) }
}

fn draw_drops(pen: Pen, griddle: Griddle, seconds: F64) {
  for drop in griddle.drops {
    water.draw_drop(pen, drop, griddle.contact_of(drop), seconds)
  }
}
