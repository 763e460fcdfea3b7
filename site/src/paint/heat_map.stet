// The colors of the heat map. It's made afresh for each frame from the very cells that drops read.
import ../rules/heat { Celsius, Heat, coolest, glide_point, hottest }

pub data Color { red: u8, green: u8, blue: u8 }

// The color jumps from blue to red at the glide point, so that the edge of danger is plain to see.
pub fn color_of(temperature: Celsius) -> Color {
  claim (result.red > result.blue) == (temperature >= glide_point)

  match temperature {
    ..=149 => blend(rgb(12, 15, 24), rgb(27, 37, 58), temperature - coolest, 50)
    150..=199 => blend(rgb(27, 37, 58), rgb(58, 84, 132), temperature - 150, 50)
    200..=249 => blend(rgb(112, 24, 30), rgb(196, 54, 22), temperature - glide_point, 50)
    250..=299 => blend(rgb(196, 54, 22), rgb(244, 130, 30), temperature - 250, 50)
    else => blend(rgb(244, 130, 30), rgb(255, 218, 120), temperature - 300, hottest - 300)
  }
}

fn rgb(red: u8, green: u8, blue: u8) -> Color { Color { red, green, blue } }

fn blend(from: Color, to: Color, step: Int, steps: Int) -> Color {
  rgb(
    between(from.red, to.red, step, steps),
    between(from.green, to.green, step, steps),
    between(from.blue, to.blue, step, steps),
  )
}

fn between(from: u8, to: u8, step: Int, steps: Int) -> u8 {
  u8(Int(from) + (Int(to) - Int(from)) * step / steps)
}

// One pixel for each cell, as red, green, blue and opacity.
pub fn pixels(heat: Heat) -> List<u8> {
  claim result.size == heat.cells.size * 4
  claim every index, temperature in heat.cells {
    rgb(result[index * 4], result[index * 4 + 1], result[index * 4 + 2]) == color_of(temperature)
  }

  claim every index in 0..heat.cells.size { result[index * 4 + 3] == 255 }

  var bytes = List.filled(heat.cells.size * 4, u8(255))
  for index, temperature in heat.cells {
    color = color_of(temperature)
    bytes[index * 4] = color.red
    bytes[index * 4 + 1] = color.green
    bytes[index * 4 + 2] = color.blue
  }

  bytes
}
