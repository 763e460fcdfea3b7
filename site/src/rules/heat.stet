// The temperature of the metal, kept as a grid of small square cells.
import ./vector { Vector, point }

pub const columns = 192
pub const rows = 120
pub const cell_size = 5.0
pub const width = F64(columns) * cell_size
pub const height = F64(rows) * cell_size

// The burners keep even the coolest metal at the boil.
pub const coolest = 100
pub const hottest = 350
pub type Celsius = Int where coolest <= it <= hottest

// From this temperature up, a drop floats on its own steam.
pub const glide_point = 200

pub type Contact = gliding | sizzling

pub fn contact_at(temperature: Celsius) -> Contact {
  claim (result == :gliding) == (temperature >= 200)

  if temperature >= glide_point { :gliding } else { :sizzling }
}

// How many degrees one passage takes from the metal.
pub type Chill = Int where 1 <= it <= 30

pub data Cell { column: Int, row: Int } where 0 <= column < columns and 0 <= row < rows

// Whether a length along the griddle falls in the cell with this number, give or take rounding.
spec fn is_within(length: F64, number: Int) -> Bool {
  -0.000001 <= length - 5.0 * F64(number) <= 5.000001
}

pub fn cell_under(position: Vector) -> Cell {
  claim if 0.0 <= position.x <= 960.0 { is_within(position.x, result.column) }
  claim if 0.0 <= position.y <= 600.0 { is_within(position.y, result.row) }

  Cell {
    column: (position.x / cell_size).floor().to_int_clamped(0, columns - 1),
    row: (position.y / cell_size).floor().to_int_clamped(0, rows - 1),
  }
}

pub fn Cell.index(self) -> Int { @row * columns + @column }

pub fn cell_at(index: Int) -> Cell { Cell { column: index % columns, row: index / columns } }

pub fn Cell.center(self) -> Vector { point(F64(@column) + 0.5, F64(@row) + 0.5) * cell_size }

pub type Heat { pub readonly cells: List<Celsius> }
  claim @cells.size == columns * rows

pub fn Heat.new(temperature_at: fn(Vector) -> Celsius) -> Heat {
  Heat { cells: List.filled_by(columns * rows, index => temperature_at(cell_at(index).center())) }
}

pub fn Heat.of(self, cell: Cell) -> Celsius { @cells[cell.index()] }

pub fn Heat.under(self, position: Vector) -> Celsius { @of(cell_under(position)) }

pub fn Heat.cool(edit self, cell: Cell, degrees: Int) {
  require degrees >= 0

  @cells[cell.index()] = max(coolest, @of(cell) - degrees)
}
