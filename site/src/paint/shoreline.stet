// The line between the metal that a drop glides on and the metal that it sizzles on.
import ../rules/heat { Cell, Heat, columns, glide_point, rows }
import ../rules/vector { Vector }

pub data Stretch { from: Vector, to: Vector }

// Finds the line by marching squares, whose corners are the centers of four cells.
pub fn shoreline(heat: Heat) -> List<Stretch> {
  var stretches = List<Stretch>()
  for row in 0..rows - 1 {
    for column in 0..columns - 1 {
      corner = Cell { column, row }
      if not is_crossed(heat, corner) { continue }
      for pair in crossings(heat, corner).chunks(2) {
        stretches.push(Stretch { from: pair[0], to: pair[1] })
      }
    }
  }

  stretches
}

// This runs for every cell in every frame, so it reads the list directly.
fn is_crossed(heat: Heat, corner: Cell) -> Bool {
  index = corner.index()
  is_hot = heat.cells[index] >= glide_point
  is_hot != (heat.cells[index + 1] >= glide_point)
    or is_hot != (heat.cells[index + columns] >= glide_point)
    or is_hot != (heat.cells[index + columns + 1] >= glide_point)
}

// Where the line crosses a square's sides. Going round the square, it crosses two of them or four.
fn crossings(heat: Heat, corner: Cell) -> List<Vector> {
  corners = [(0, 0), (1, 0), (1, 1), (0, 1)].map(((right, down)) => Cell {
    column: corner.column + right,
    row: corner.row + down,
  })

  var found = List<Vector>()
  for side, from in corners {
    to = corners[(side + 1) % 4]
    (start, end) = (above_glide_point(heat, from), above_glide_point(heat, to))
    if start * end < 0.0 {
      found.push(from.center() + (to.center() - from.center()) * (start / (start - end)))
    }
  }

  found
}

// The half degree puts the line between the hottest cell that sizzles and the coolest that glides.
fn above_glide_point(heat: Heat, cell: Cell) -> F64 { F64(heat.of(cell) - glide_point) + 0.5 }
