// Puts the whole picture together, from the metal up.
import browser
import ../rules/drop { Drop }
import ../rules/news { is_among }
import ../rules/pull { Pull }
import ../rules/round { Round }
import ../rules/shot { Shot }
import ../rules/track { Track }
import ../rules/griddle { Griddle }
import ../rules/vector { Vector }
import ./brush { Pen, write }
import ./cup { Lift }
import ./frame { Frame, life_size }
import ./guides
import ./heat_map
import ./metal
import ./shoreline { shoreline }
import ./tag
import ./water

// The shot that's being lined up, the start of its track, the chef's advice, and the keys' probe.
pub data Aiming { shot: Shot, guide: Track, pull: Pull?, advice: [Track], probe: Vector? }

// The aids to aiming go beneath the drops and a banquet's labels, whose numbers the player needs.
// The frame is in CSS pixels.
pub fn draw(pen: Pen, round: Round, aiming: Aiming, lifts: [Lift], seconds: F64, frame: Frame) {
  // The map is made from the round's own heat, and each cup is marked from its own order.
  claim before heat_map.pixels(heat) { identical(heat, round.griddle.heat) }
  claim before shoreline(heat) { identical(heat, round.griddle.heat) }
  claim before cup.draw_cup(_, drawn, dough, _) {
    any index, own in round.griddle.pan.cups {
      identical(drawn, own) and dough == round.griddle.doughs[index]
    }
  }

  // A banquet's cup has a label just while it's open.
  claim before cup.draw_label(_, index, drawn, _) {
    round.griddle.doughs[index] is none and identical(drawn, round.griddle.pan.cups[index])
  }

  claim every index, dough in round.griddle.doughs {
    if round.griddle.pan.is_banquet() and dough is none {
      any cup.draw_label(_, drawn, _, _) returned _ { drawn == index }
    }
  }

  // Every frame makes them anew, so none can show an earlier frame's.
  claim metal.draw_heat called and (round.griddle.pan.is_banquet() or cup.draw_cup called)
  claim heat_map.pixels called and shoreline called

  // A shot's path is marked until its cooling lands.
  claim guides.draw_streak.calls.size == if round.griddle.is_busy() { 1 } else { 0 }
  claim before guides.draw_streak(_, track) { identical(track, round.track) }

  // The drops that are drawn are those on the griddle, and the one that's about to be flicked.
  claim before water.draw_drop(_, drop, contact, _, _) {
    (contact == :gliding) == (round.griddle.heat.under(drop.position) >= 200)
      and (is_among(drop, round.griddle.drops)
        or (round.griddle.can_flick()
          and drop.volume == aiming.shot.size
          and identical(drop.position, round.griddle.pan.dropper)))
  }

  claim every drop in round.griddle.drops {
    any water.draw_drop(_, drawn, _, _, _) returned _ { identical(drawn, drop) }
  }

  claim water.draw_drop.calls.size
    == round.griddle.drops.size + if round.griddle.can_flick() { 1 } else { 0 }

  // No number is too small to read.
  claim before write(_, text, size, _) { text == "underneath" or not size < frame.least_size() }

  griddle = round.griddle
  draw_pan(pen, griddle, round.track, lifts, seconds, frame)
  if griddle.can_flick() { draw_aids(pen, aiming) }
  draw_labels(pen, griddle, frame)
  draw_drops(pen, griddle, seconds, frame)
  if griddle.can_flick() {
    waiting = Drop { id: 0, position: griddle.pan.dropper, volume: aiming.shot.size }
    water.draw_drop(pen, waiting, griddle.contact_of(waiting), seconds, frame)
    hidden = tag.hidden_water(griddle, waiting, frame)
    if hidden > 0 { tag.draw_tag(pen, griddle, hidden, frame) }
  }
}

// A thumbnail is the whole picture made small and still, numbers and all.
pub fn draw_thumbnail(pen: Pen, griddle: Griddle) {
  draw_pan(pen, griddle, Track {}, [], 0.0, life_size)
  draw_labels(pen, griddle, life_size)
  draw_drops(pen, griddle, 0.0, life_size)
}

fn draw_pan(pen: Pen, griddle: Griddle, track: Track, lifts: [Lift], seconds: F64, frame: Frame) {
  metal.draw_heat(pen, griddle.heat)
  for ridges in griddle.pan.ridges { metal.draw_ridges(pen, ridges, seconds) }
  if griddle.is_busy() { guides.draw_streak(pen, track) }
  guides.draw_last_track(pen, track)
  metal.draw_rims(pen, griddle.pan.rims)
  metal.draw_edge(pen)
  if griddle.pan.is_banquet() {
    draw_banquet(pen, griddle, lifts, frame)
  } else {
    cup.draw_cup(pen, griddle.pan.cups[0], griddle.doughs[0], frame)
  }

  water.draw_dropper(pen, griddle.pan.dropper)
}

fn draw_banquet(pen: Pen, griddle: Griddle, lifts: [Lift], frame: Frame) {
  for index, own in griddle.pan.cups {
    if griddle.doughs[index] is some(dough) {
      cup.draw_mark(pen, own)
      if lifts.first_where(lift => lift.cup == index) is some(lift) {
        cup.draw_lift(pen, own, dough, lift, frame)
      }
    } else {
      cup.draw_open_cup(pen, own)
    }
  }
}

fn draw_labels(pen: Pen, griddle: Griddle, frame: Frame) {
  if not griddle.pan.is_banquet() { return }
  for index, own in griddle.pan.cups {
    if griddle.is_open(index) { cup.draw_label(pen, index, own, frame) }
  }
}

fn draw_aids(pen: Pen, aiming: Aiming) {
  for track in aiming.advice { guides.draw_advice(pen, track) }
  guides.draw_guide(pen, aiming.guide)
  if aiming.probe is some(position) { guides.draw_probe(pen, position) }
  if aiming.pull is some(pull) { guides.draw_pull(pen, pull) }
}

fn draw_drops(pen: Pen, griddle: Griddle, seconds: F64, frame: Frame) {
  for drop in griddle.drops {
    water.draw_drop(pen, drop, griddle.contact_of(drop), seconds, frame)
  }
}
