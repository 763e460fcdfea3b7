// The one round that the browser keeps for the next visit. It isn't in a slot, which would follow
// what other tabs save.
import ./backup
import ./rules/kept { Replay }
import ./rules/round { Round }
import ./rules/shot { Shot }

const storage_key = "round"

// There's no limit on a round's flicks, so the page gets a frame after each batch of this many.
const flicks_at_once = 500

pub var has_played = false

// Plays the kept round again. Returns none if there isn't one, or if it makes no sense.
pub fn find() -> Replay? {
  claim if result is some(replay) { replay.is_over() }

  await play_again(try Storage.get(:local, storage_key))
}

// The same for a later round that a force quit has taken, which takes a moment to find.
pub fn find_lost() -> Replay? {
  claim if result is some(replay) { replay.is_over() }

  await play_again(try await backup.find_lost(storage_key))
}

fn play_again(text: Str) -> Replay? {
  claim if result is some(replay) { replay.is_over() }

  var replay = try kept.read(text)
  while not replay.is_over() {
    if not replay.play_next() { return none }
    if replay.round.attempts.size % flicks_at_once == 0 { _ = await Window.next_frame() }
  }

  replay
}

// Call this for each thing that the player does to the round or the dials, and for nothing else, so
// that the round which is kept is from the tab that was last played in. If the browser refuses,
// play goes on without a word, since a notice would come with every turn of a dial.
pub fn keep(round: Round, dials: Shot) {
  @has_played = true
  if Storage.set(:local, storage_key, kept.write(round, dials)) { backup.renew(storage_key) }
}
