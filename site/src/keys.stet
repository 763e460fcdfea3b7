// The game's keys, as the help lists them. presses.stet says when one counts.
import widgets/shortcuts { Command }
import ./rules/vector { Vector, point }

pub type Move =
  | flick
  | turn(degrees: Int)
  | power(change: Int)
  | size(change: Int)
  | abandon_pull
  | reheat
  | probe(way: Vector)

pub const commands: List<Command<Move>> = [
  Command { id: :flick, label: "Flick, or hurry a shot along", keys: "space" },
  Command { id: :turn(-1), label: "Aim anticlockwise", keys: "left" },
  Command { id: :turn(1), label: "Aim clockwise", keys: "right" },
  Command { id: :power(1), label: "More power", keys: "up" },
  Command { id: :power(-1), label: "Less power", keys: "down" },
  Command { id: :size(1), label: "Bigger drop", keys: "w" },
  Command { id: :size(-1), label: "Smaller drop", keys: "s" },
  Command { id: :abandon_pull, label: "Give up a pull", keys: "escape" },
  Command { id: :reheat, label: "Reheat the griddle", keys: "r" },
  Command { id: :probe(point(0, -1)), label: "Probe the heat further up", keys: "i" },
  Command { id: :probe(point(-1, 0)), label: "Probe further left", keys: "j" },
  Command { id: :probe(point(0, 1)), label: "Probe further down", keys: "k" },
  Command { id: :probe(point(1, 0)), label: "Probe further right", keys: "l" },
]
