// What's fixed to a griddle: its burners, ridges and rims, the dropper and the cups.
import ./burner { Burner }
import ./curve { Curve, arc, line }
import ./drop { Drop, Volume }
import ./heat { height, width }
import ./vector { Vector, point, toward }

pub const cup_radius = 34.0

// How far a rim's sides stand from its curve.
pub const rim_margin = 6.0

pub const corner_radius = 70.0

const ridge_push = 700.0

// A rectangle of ridges, which push a gliding drop toward `heading`, in degrees.
pub data Ridges { left: F64, top: F64, right: F64, bottom: F64, heading: F64 }

// Water that's already on the griddle.
pub data Bead { position: Vector, volume: Volume } where volume > 0

// The water that the flour needs: `ideal` units, give or take `leeway`.
pub data Order { ideal: Int, leeway: Int } where 0 <= leeway < ideal <= 999

pub table Verdict | cry: Str {
  too_dry         | "Too dry!"
  dough           | "Dough!"
  too_wet         | "Too wet!"
}

pub fn Order.least(self) -> Int { @ideal - @leeway }
pub fn Order.most(self) -> Int { @ideal + @leeway }

pub fn Order.label(self) -> Text { "{@least()}–{@most()}" }

pub fn Order.judge(self, volume: Volume) -> Verdict {
  claim (result == :dough) == ((volume - @ideal).abs() <= @leeway)
  claim if result == :too_dry { volume < @ideal }
  claim if result == :too_wet { volume > @ideal }

  if volume < @least() { :too_dry } else if volume > @most() { :too_wet } else { :dough }
}

pub data Cup { position: Vector, order: Order }

pub fn Cup.holds(self, position: Vector) -> Bool { position.distance_to(@position) < cup_radius }

// A cup is known by its index in `cups`.
pub data Pan {
  dropper: Vector,
  cups: List<Cup>,
  burners: List<Burner>,
  ridges: List<Ridges> = [],
  rims: List<Curve> = [],
  beads: List<Bead> = [],
} where 1 <= cups.size <= 4

// The rim round the whole griddle.
const outer_rim: List<Curve> = [
  line(0, 0, width, 0),
  line(width, 0, width, height),
  line(0, height, width, height),
  line(0, 0, 0, height),
  arc(width - corner_radius, height - corner_radius, corner_radius, start: 0, sweep: 90),
  arc(corner_radius, height - corner_radius, corner_radius, start: 90, sweep: 90),
  arc(corner_radius, corner_radius, corner_radius, start: 180, sweep: 90),
  arc(width - corner_radius, corner_radius, corner_radius, start: 270, sweep: 90),
]

pub fn letter_of(cup: Int) -> Text { ["A", "B", "C", "D"][cup] }

pub fn Pan.is_banquet(self) -> Bool { @cups.size > 1 }

pub fn Ridges.center(self) -> Vector { point(@left + @right, @top + @bottom) / 2.0 }

fn Ridges.has(self, position: Vector) -> Bool {
  @left <= position.x < @right and @top <= position.y < @bottom
}

pub fn Pan.push_at(self, position: Vector) -> Vector {
  ridges = @ridges.first_where(ridges => ridges.has(position)) else return Vector {}
  toward(ridges.heading) * ridge_push
}

// Turns the drop at any rim that it has run into, and returns how hard it hit.
pub fn Pan.turn_at_rims(self, edit drop: Drop) -> F64 {
  claim drop.id == old drop.id and drop.volume == old drop.volume and drop.doses == old drop.doses

  var impact = 0.0
  for rim in @rims {
    impact += drop.bounce_off(rim.nearest(drop.position), rim_margin)
  }

  for rim in outer_rim {
    impact += drop.bounce_off(rim.nearest(drop.position), rim_margin)
  }

  impact
}
