// Puts the whole picture together, from the metal up.
import browser
import ../rules/drop { Drop }
import ../rules/shot { Shot }
import ../rules/griddle { Griddle }
import ../rules/heat
import ./brush { Pen }
import ./cup
import ./metal
import ./water

// The room round the griddle, for its outer rim.
pub const margin = 20.0
pub const width = heat.width + 2.0 * margin
pub const height = heat.height + 2.0 * margin

pub fn draw(pen: Pen, griddle: Griddle, shot: Shot, seconds: F64) {
  metal.draw_heat(pen, griddle.heat)
  for ridges in griddle.pan.ridges { metal.draw_ridges(pen, ridges, seconds) }
  for rim in griddle.pan.rims { metal.draw_rim(pen, rim) }
  metal.draw_edge(pen)
  cup.draw_cup(pen, griddle.pan)
  water.draw_dropper(pen, griddle.pan.dropper)
  for drop in griddle.drops {
    water.draw_drop(pen, drop, griddle.contact_of(drop), seconds)
  }

  if griddle.can_flick() {
    waiting = Drop { id: 0, position: griddle.pan.dropper, volume: shot.size }
    water.draw_drop(pen, waiting, griddle.contact_of(waiting), seconds)
  }
}
