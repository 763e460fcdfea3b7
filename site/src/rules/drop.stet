// One drop of water: how it boils away, slows down, bounces and merges.
import ./heat { Celsius, Chill, Contact, contact_at }
import ./vector { Vector }

// Time passes in equal ticks, so a shot plays out the same way on every screen.
pub const ticks_per_second = 120
pub const tick_seconds = 1.0 / F64(ticks_per_second)

// A drop takes in heat in small doses, and this many boil off one unit of its water.
pub const doses_per_unit = 1200

// At this speed a drop moves less than a rim's thickness in a tick, so it can't jump one.
const top_speed = 900.0

// Water is counted in whole units.
pub type Volume = Int where 0 <= it

pub data Drop {
  id: Int,
  position: Vector,
  velocity: Vector = Vector {},
  volume: Volume,
  doses: Int = 0,
} where 0 <= doses < doses_per_unit

pub fn radius_of(volume: Volume) -> F64 { 3.0 + 2.6 * F64(volume).sqrt() }

pub fn Drop.radius(self) -> F64 { radius_of(@volume) }
pub fn Drop.speed(self) -> F64 { @velocity.length() }

pub fn Drop.touches(self, other: Drop) -> Bool {
  @position.distance_to(other.position) < @radius() + other.radius()
}

// How much more heat it takes to boil the whole drop away.
pub spec fn doses_left(drop: Drop) -> Int { drop.volume * doses_per_unit - drop.doses }

// The heat that a drop takes in a tick. Steam shields a gliding drop, though less so at speed. A
// sizzling one touches the metal, and boils faster the hotter that is.
pub fn doses_per_tick(temperature: Celsius, speed: F64) -> Int {
  claim 0 < result < doses_per_unit

  match contact_at(temperature) {
    :gliding => 6 + (speed / 12.0).to_int_clamped(0, 75)
    :sizzling => 100 + temperature
  }
}

// The Leidenfrost effect: whatever their speeds, a drop on very hot metal loses water less than
// half as fast as one on metal that's merely hot.
pub proof fn hotter_lasts_longer(
  very_hot: Celsius,
  merely_hot: Celsius,
  speed: F64,
  other_speed: F64,
) {
  require merely_hot < 200 <= very_hot
  claim 2 * doses_per_tick(very_hot, speed) < doses_per_tick(merely_hot, other_speed)
}

pub fn Drop.boil(edit self, temperature: Celsius) {
  claim old @volume - 1 <= @volume <= old @volume
  claim max(0, doses_left(self))
    == max(0, doses_left(old self) - doses_per_tick(temperature, old @speed()))

  doses = @doses + doses_per_tick(temperature, @speed())
  @volume = max(0, @volume - doses / doses_per_unit)
  @doses = doses % doses_per_unit
}

// A bigger drop takes more heat from the metal that it passes over.
pub fn Drop.chill(self) -> Chill {
  claim 6 <= result <= 20

  min(6 + @volume / 5, 20)
}

// How readily a drop is pushed or held back. It's 1 for a drop of 20 units, and more for a smaller.
fn Drop.lightness(self) -> F64 { radius_of(20) / @radius() }

// Moves the drop on by a tick. Ridges work by steering its steam, so `push` only acts as it glides.
pub fn Drop.slide(edit self, contact: Contact, push: Vector) {
  if contact == :gliding { @velocity += push * (@lightness() * tick_seconds) }

  speed = @speed()
  braking = match contact {
    :gliding => 45.0 + 0.25 * speed
    :sizzling => (200.0 + 1.1 * speed) * @lightness()
  }

  @velocity = @velocity.with_length((speed - braking * tick_seconds).clamp(0.0, top_speed))
  @position += @velocity * tick_seconds
}

// Keeps the drop's edge `margin` away from `obstacle`, and returns how hard it hit.
pub fn Drop.bounce_off(edit self, obstacle: Vector, margin: F64) -> F64 {
  clearance = @radius() + margin
  if @position.distance_to(obstacle) >= clearance { return 0.0 }

  outward = (@position - obstacle).with_length(1.0)
  impact = max(0.0, -@velocity.dot(outward))
  @position = obstacle + outward * clearance
  @velocity += outward * (impact * (1.0 + rebound(impact / max(@speed(), 1.0))))
  impact
}

// The share of an impact that's given back. Water clings after a glancing blow, and so it follows a
// curved rim round. `squareness` runs from 0 for a graze to 1 for a hit that's head on.
fn rebound(squareness: F64) -> F64 { 0.85 * ((squareness - 0.35) / 0.25).clamp(0.0, 1.0) }

// The two drops as one, which keeps their water and their momentum.
pub fn Drop.merged_with(self, other: Drop) -> Drop {
  claim result.volume == @volume + other.volume

  volume = @volume + other.volume
  share = F64(other.volume) / F64(volume)
  Drop {
    id: max(@id, other.id),
    position: @position + (other.position - @position) * share,
    velocity: @velocity + (other.velocity - @velocity) * share,
    volume,
    doses: max(@doses, other.doses),
  }
}
