// The cooling that drops have caused, and that hasn't yet landed on the metal.
import ./drop { Drop }
import ./heat { Cell, Chill, Heat, cell_at, cell_under, columns, rows }

// A drop draws heat from the cells that are up to this many steps from its own.
const footprint_reach = 2

type Degrees = Int where 0 <= it

pub type Cooling { cells: List<Degrees> }
  claim @cells.size == columns * rows

pub fn Cooling.new() -> Cooling {
  claim every cell: Cell { result.of(cell) == 0 }

  Cooling { cells: List.filled(columns * rows, 0) }
}

pub fn Cooling.of(self, cell: Cell) -> Degrees { @cells[cell.index()] }

// Charges the cells that a drop leaves as it goes from one cell to another, or to none if it's
// gone.
pub fn Cooling.add_behind(edit self, from: Cell, to: Cell?, chill: Chill) {
  claim every cell: Cell {
    @of(cell) == old @of(cell) + if is_left(cell, from, to) { chill } else { 0 }
  }

  for row in max(0, from.row - footprint_reach)..min(rows, from.row + footprint_reach + 1) {
    for column in max(0, from.column - footprint_reach)..min(
      columns,
      from.column + footprint_reach + 1,
    ) {
      cell = Cell { column, row }
      if is_left(cell, from, to) { @cells[cell.index()] += chill }
    }
  }
}

// Takes the cooling from the metal, apart from what's under these drops, which goes on waiting.
pub fn Cooling.land(edit self, edit heat: Heat, drops: [Drop]) {
  claim every cell: Cell {
    if is_covered(cell, drops) {
      heat.of(cell) == old heat.of(cell) and @of(cell) == old @of(cell)
    } else {
      heat.of(cell) == max(100, old heat.of(cell) - old @of(cell)) and @of(cell) == 0
    }
  }

  for index in 0..@cells.size {
    cell = cell_at(index)
    if @cells[index] > 0 and not drops.any(drop => covers(cell_under(drop.position), cell)) {
      heat.cool(cell, @cells[index])
      @cells[index] = 0
    }
  }
}

fn covers(own: Cell, other: Cell) -> Bool {
  (own.column - other.column).abs() <= footprint_reach
    and (own.row - other.row).abs() <= footprint_reach
}

pub fn is_left(cell: Cell, from: Cell, to: Cell?) -> Bool {
  covers(from, cell) and not (to is some(next) and covers(next, cell))
}

// A drop covers five cells by five. This is said apart from `covers`, which it checks.
pub spec fn is_covering(drop: Drop, cell: Cell) -> Bool {
  own = cell_under(drop.position)
  (cell.column - own.column).abs() <= 2 and (cell.row - own.row).abs() <= 2
}

pub spec fn is_covered(cell: Cell, drops: [Drop]) -> Bool {
  any drop in drops { is_covering(drop, cell) }
}
