// Draws the cups of flour, marked with the water that they need.
import browser
import math { tau }
import ../rules/pan { Cup, cup_radius, letter_of }
import ../rules/vector { Vector, point, toward }
import ./brush { Pen, at, disc, fill, fill_lit, stroke, upright_at, write, write_outlined }
import ./frame { Frame }
import ./lettering { label_offset, order_size }

const flour_radius = cup_radius - 8.0

// A banquet's cup shows its dough for a moment, and is then lifted off.
const moment_seconds = 0.9
const lift_seconds = 0.4

// The index of a cup that has just made dough, and how many seconds ago.
pub data Lift { cup: Int, age: F64 = 0.0 }

pub fn Lift.is_over(self) -> Bool { @age >= moment_seconds + lift_seconds }

pub fn draw_cup(pen: Pen, cup: Cup, dough: Int?, frame: Frame) {
  // The label is the range that makes dough, until it's the amount that did.
  claim before write(_, text, _, _) {
    if dough is some(volume) {
      text == "{volume}"
    } else {
      text == "{cup.order.ideal - cup.order.leeway}–{cup.order.ideal + cup.order.leeway}"
    }
  }

  claim before upright_at(_, origin, _) { identical(origin, cup.position) }
  claim write.calls.size == 1

  upright_at(pen, cup.position, () => {
    draw_china(pen)
    if dough is some(volume) {
      draw_dough(pen, volume, frame)
    } else {
      draw_flour(pen)
      write_on_flour(pen, cup.order.label(), frame)
    }
  })
}

// A banquet's open cup, without its label.
pub fn draw_open_cup(pen: Pen, cup: Cup) {
  upright_at(pen, cup.position, () => {
    draw_china(pen)
    draw_flour(pen)
  })
}

// The letter of a banquet's cup, with its range below.
pub fn draw_label(pen: Pen, index: Int, cup: Cup, frame: Frame) {
  spec range = "{cup.order.ideal - cup.order.leeway}–{cup.order.ideal + cup.order.leeway}"
  claim any write(_, text, _, _) returned _ { text == letter_of(index) }
  claim any write(_, text, _, _) returned _ { text == range }
  claim before upright_at(_, origin, _) { identical(origin, cup.position) }
  claim write.calls.size == 2

  upright_at(pen, cup.position, () => {
    at(pen, -label_offset(frame), () => write_on_flour(pen, letter_of(index), frame))
    at(pen, label_offset(frame), () => write_on_flour(pen, cup.order.label(), frame))
  })
}

// The cup comes toward the eye as it fades.
pub fn draw_lift(pen: Pen, cup: Cup, dough: Int, lift: Lift, frame: Frame) {
  height = ((lift.age - moment_seconds) / lift_seconds).clamp(0.0, 1.0)
  at(pen, cup.position, () => {
    pen.global_alpha = 1.0 - height
    pen.scale(1.0 + 0.6 * height, 1.0 + 0.6 * height)
    pen.translate(-cup.position.x, -cup.position.y)
    draw_cup(pen, cup, dough, frame)
  })
}

// Where a cup stood. It's a broken ring, so the heat shows within it and through it.
pub fn draw_mark(pen: Pen, cup: Cup) {
  pen.save()
  pen.set_line_dash([tau * cup_radius / 32.0])
  disc(pen, cup.position, cup_radius)
  stroke(pen, "rgb(255 250 240 / 0.45)", 2.0)
  pen.restore()
}

fn draw_china(pen: Pen) {
  disc(pen, point(3, 6), cup_radius + 2.0)
  fill(pen, "rgb(0 0 0 / 0.35)")
  disc(pen, toward(-35) * (cup_radius + 3.0), 10.0)
  stroke(pen, "#3f9a96", 7.0)
  disc(pen, Vector {}, cup_radius)
  fill_lit(pen, cup_radius, "#bff0ea", "#6fc9c2", "#2c7f7d")
  disc(pen, Vector {}, flour_radius + 2.0)
  fill(pen, "#246a69")
}

fn draw_flour(pen: Pen) {
  disc(pen, Vector {}, flour_radius)
  fill_lit(pen, flour_radius, "#ffffff", "#f8f2e4", "#d9ccb0")
}

fn write_on_flour(pen: Pen, text: Str, frame: Frame) {
  write_outlined(pen, text, order_size(frame), "#4a3420", "#fffaf0")
}

fn draw_dough(pen: Pen, volume: Int, frame: Frame) {
  disc(pen, Vector {}, flour_radius + 1.0)
  fill_lit(pen, flour_radius, "#fff3cf", "#f3cf86", "#b9823a")
  write_outlined(pen, "{volume}", frame.legible(22.0), "#6b4212", "#f8dfa6")
}
