// Turns what happens on the griddle into steam and sound.
import ./paint/cup { Lift }
import ./paint/steam { Air }
import ./rules/drop { Drop }
import ./rules/griddle { Griddle }
import ./rules/news { Merge, News }
import ./rules/pan { Cup }
import ./sound

// A drop that's following a curved rim presses on it more softly than this.
const least_audible_impact = 60.0

pub var air = Air()
pub var lifts: List<Lift> = []

pub fn clear() {
  @air = Air()
  @lifts = []
}

pub fn drift(seconds: F64) {
  @air.drift(seconds)
  for edit lift in @lifts { lift.age += seconds }
  @lifts.retain(lift => not lift.is_over())
}

pub fn show_flick() {
  // A cup that lingered would seem to be in the new drop's way.
  @lifts = []
  sound.wake()
  sound.note(420.0, 980.0)
}

pub fn show(news: News, griddle: Griddle) {
  for drop in news.shrunk {
    contact = griddle.contact_of(drop)
    @air.puff_from(drop, contact)
    sound.hiss(if contact == :sizzling { 0.16 } else { 0.025 })
  }

  if news.impact > least_audible_impact {
    sound.note(1500.0, 1350.0, loudness: min(news.impact / 4000.0, 0.14))
  }

  if news.merge is some(merge) { show_merge(merge) }
  for serving in news.served {
    show_serving(serving.drop, griddle.pan.cups[serving.cup])
    if not griddle.is_open(serving.cup) { @lifts.push(Lift { cup: serving.cup }) }
  }
}

fn show_merge(merge: Merge) {
  @air.ripple(merge.first.position, merge.first.radius() + merge.second.radius())
  @air.say("{merge.second.volume} + {merge.first.volume}", merge.first.position)
  sound.note(240.0, 620.0, loudness: 0.25)
}

fn show_serving(drop: Drop, cup: Cup) {
  verdict = cup.order.judge(drop.volume)
  @air.say(verdict.cry, cup.position)
  @air.throw_flour(cup.position, if verdict == :dough { 60 } else { 12 })
  if verdict == :dough { sound.fanfare() } else { sound.note(260.0, 140.0, seconds: 0.35) }
}
