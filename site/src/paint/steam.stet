// Steam, spray, flour and floating words. They're only for show, and no rule reads them.
import browser
import random
import ../rules/drop { Drop }
import ../rules/heat { Contact }
import ../rules/vector { Vector, point, toward }
import ./brush { Pen, at, disc, fill, stroke, upright_at, write }

type Look = steam | spray | flour | ripple | words(text: Text)

data Mote {
  look: Look,
  position: Vector,
  velocity: Vector,
  size: F64,
  lifetime: F64,
  age: F64 = 0.0,
}

pub type Air { motes: List<Mote> = [], rng: random.Rng = random.new(1) }

pub fn Air.new() -> Air { Air {} }

// Shows one unit of water leaving a drop.
pub fn Air.puff_from(edit self, drop: Drop, contact: Contact) {
  @scatter(:steam, drop.position, count: 1, speed: 30.0, size: drop.radius() + 4.0, lifetime: 1.1)
  if contact == :sizzling {
    @scatter(:spray, drop.position, count: 3, speed: 260.0, size: 2.2, lifetime: 0.45)
  }

  if drop.volume == 0 {
    @scatter(:steam, drop.position, count: 5, speed: 70.0, size: 16.0, lifetime: 1.2)
  }
}

pub fn Air.ripple(edit self, position: Vector, size: F64) {
  @scatter(:ripple, position, count: 1, speed: 0.0, size: size, lifetime: 0.5)
}

pub fn Air.throw_flour(edit self, position: Vector, count: Int) {
  @scatter(:flour, position, count: count, speed: 330.0, size: 4.5, lifetime: 1.2)
}

pub fn Air.say(edit self, text: Str, position: Vector) {
  @motes.push(Mote { look: :words(text), position, velocity: Vector {}, size: 24.0, lifetime: 1.8 })
}

fn Air.scatter(
  edit self,
  look: Look,
  position: Vector,
  count: Int = 1,
  speed: F64 = 0.0,
  size: F64 = 1.0,
  lifetime: F64 = 1.0,
) {
  for _ in 0..count {
    velocity = toward(360.0 * @rng.float()) * (speed * (0.3 + 0.7 * @rng.float()))
    @motes.push(Mote {
      look,
      position,
      velocity,
      size: size * (0.7 + 0.3 * @rng.float()),
      lifetime,
    })
  }
}

pub fn Air.drift(edit self, seconds: F64) {
  for edit mote in @motes {
    mote.age += seconds
    mote.position += mote.velocity * seconds
    mote.velocity *= (-2.5 * seconds).exp()
  }

  @motes.retain(mote => mote.age < mote.lifetime)
}

pub fn Air.draw(self, pen: Pen) {
  for mote in @motes { upright_at(pen, mote.position, () => draw_mote(pen, mote)) }
}

fn draw_mote(pen: Pen, mote: Mote) {
  spent = mote.age / mote.lifetime
  pen.global_alpha = 1.0 - spent
  match mote.look {
    :steam => draw_cloud(pen, mote.size * (1.0 + 1.8 * spent))
    :spray | :flour => {
      disc(pen, Vector {}, mote.size)
      fill(pen, if mote.look == :spray { "#cfeeff" } else { "#fffaf0" })
    }
    :ripple => {
      disc(pen, Vector {}, mote.size * (1.0 + 1.5 * spent))
      stroke(pen, "#dff4ff", 3.0)
    }
    :words(text) => {
      pen.global_alpha = min(1.0, 3.0 * (1.0 - spent))
      pen.shadow_color = "#000000"
      pen.shadow_blur = 8
      at(pen, point(0, -52.0 - 16.0 * spent), () => write(pen, text, mote.size, "#ffffff"))
    }
  }
}

fn draw_cloud(pen: Pen, radius: F64) {
  haze = pen.create_radial_gradient(0, 0, 0, 0, 0, radius)
  haze.add_color_stop(0, "rgb(255 255 255 / 0.34)")
  haze.add_color_stop(1, "rgb(255 255 255 / 0)")
  disc(pen, Vector {}, radius)
  pen.fill_style = haze
  pen.fill()
}
