// Brings back the kept round as the page opens, by playing its flicks again.
import ./aim
import ./current
import ./game
import ./progress
import ./rules/kept { Replay }
import ./saves
import ./sound

// There's no limit on a round's flicks, so the page gets a frame after each batch of this many.
const flicks_at_once = 500

// A round that's very long, or that a force quit has taken, takes a while, and is given up if the
// player plays meanwhile.
task resume {
  run while not saves.has_played

  if await play_again(saves.round_text()) is some(found) { bring_back(found) }
  if await play_again(await saves.lost_round_text()) is some(found) { bring_back(found) }
}

// Returns none if there's no text, or if it makes no sense.
fn play_again(text: Str?) -> Replay? {
  claim if result is some(replay) { replay.is_over() }

  var replay = try kept.read(try text)
  while not replay.is_over() {
    if not replay.play_next() { return none }
    if replay.round.attempts.size % flicks_at_once == 0 { _ = await Window.next_frame() }
  }

  replay
}

fn bring_back(found: Replay) {
  claim never uses saves.keep_round
  claim never uses sound.fading

  game.clear_away()
  current.resume(found.round)
  aim.reset(to: found.dials)

  // A winning shot may have been under way when the page was left, with its stars still to save.
  progress.record(found.round)
}
