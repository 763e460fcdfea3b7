// Draws the cup of flour, marked with the water that it needs.
import browser
import ../rules/pan { Cup, Order, cup_radius }
import ../rules/vector { Vector, point, toward }
import ./brush { Pen, disc, fill, fill_lit, stroke, upright_at, write, write_outlined }
import ./frame { Frame }
import ./lettering { order_size }

const flour_radius = cup_radius - 8.0

pub fn draw_cup(pen: Pen, cup: Cup, dough: Int?, frame: Frame) {
  // The label is the range that makes dough, until it's the amount that did.
  claim before write(_, text, _, _) {
    if dough is some(volume) {
      text == "{volume}"
    } else {
      text == "{cup.order.ideal - cup.order.leeway}–{cup.order.ideal + cup.order.leeway}"
    }
  }

  claim before upright_at(_, origin, _) { identical(origin, cup.position) }
  claim write.calls.size == 1

  upright_at(pen, cup.position, () => {
    draw_china(pen)
    if dough is some(volume) {
      draw_dough(pen, volume, frame)
    } else {
      draw_flour(pen, cup.order, frame)
    }
  })
}

fn draw_china(pen: Pen) {
  disc(pen, point(3, 6), cup_radius + 2.0)
  fill(pen, "rgb(0 0 0 / 0.35)")
  disc(pen, toward(-35) * (cup_radius + 3.0), 10.0)
  stroke(pen, "#3f9a96", 7.0)
  disc(pen, Vector {}, cup_radius)
  fill_lit(pen, cup_radius, "#bff0ea", "#6fc9c2", "#2c7f7d")
  disc(pen, Vector {}, flour_radius + 2.0)
  fill(pen, "#246a69")
}

fn draw_flour(pen: Pen, order: Order, frame: Frame) {
  disc(pen, Vector {}, flour_radius)
  fill_lit(pen, flour_radius, "#ffffff", "#f8f2e4", "#d9ccb0")
  write_outlined(pen, order.label(), order_size(frame), "#4a3420", "#fffaf0")
}

fn draw_dough(pen: Pen, volume: Int, frame: Frame) {
  disc(pen, Vector {}, flour_radius + 1.0)
  fill_lit(pen, flour_radius, "#fff3cf", "#f3cf86", "#b9823a")
  write_outlined(pen, "{volume}", frame.legible(22.0), "#6b4212", "#f8dfa6")
}
