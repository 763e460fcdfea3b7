// Plays the kept round again.
import ./rules/kept { Replay }
import ./saves

// There's no limit on a round's flicks, so the page gets a frame after each batch of this many.
const flicks_at_once = 500

// Plays the kept round again. Returns none if there isn't one, or if it makes no sense.
pub fn find() -> Replay? {
  claim if result is some(replay) { replay.is_over() }

  await play_again(try saves.round_text())
}

// The same for a later round that a force quit has taken, which takes a moment to find.
pub fn find_lost() -> Replay? {
  claim if result is some(replay) { replay.is_over() }

  await play_again(try await saves.lost_round_text())
}

fn play_again(text: Str) -> Replay? {
  claim if result is some(replay) { replay.is_over() }

  var replay = try kept.read(text)
  while not replay.is_over() {
    if not replay.play_next() { return none }
    if replay.round.attempts.size % flicks_at_once == 0 { _ = await Window.next_frame() }
  }

  replay
}
