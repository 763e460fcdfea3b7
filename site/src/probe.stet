// Where the player is holding the thermometer: under the pointer, or where the keys have moved it.
import page
import ./current
import ./paint/frame { Frame }
import ./rules/heat { cell_size, cell_under, height, width }
import ./rules/vector { Vector }

pub var pointer: Vector? = none
pub var by_keys: Vector? = none

pub fn follow_pointer(position: Vector) {
  is_over_metal = 0.0 <= position.x < width and 0.0 <= position.y < height
  @pointer = if is_over_metal { position } else { none }
  @by_keys = none
}

pub fn lose_pointer() { @pointer = none }

pub fn put_away() { @by_keys = none }

// Moves by one cell. The way is as it looks on the screen, however the griddle has been turned.
pub fn step(way: Vector) {
  canvas = page.rect(".griddle canvas") else panic("the griddle is always on the page")
  frame = Frame { width: canvas.width, height: canvas.height }
  stride = (frame.to_griddle(way) - frame.to_griddle(Vector {})).with_length(cell_size)
  from = cell_under(@by_keys else @pointer else current.round.dish.pan.dropper).center()
  @by_keys = cell_under(from + stride).center()
}
