// The one round that the browser keeps for the next visit. It isn't in a slot, which would follow
// what other tabs save.
import ./rules/kept { Resumed }
import ./rules/round { Round }
import ./rules/shot { Shot }

const storage_key = "round"

// What was kept when this tab opened.
pub var found = find()

fn find() -> Resumed? { kept.read(try Storage.get(:local, storage_key)) }

// Call this for each thing that the player does to the round or the dials, and for nothing else, so
// that the round which is kept is from the tab that was last played in. If the browser refuses,
// play goes on without a word, since a notice would come with every turn of a dial.
pub fn keep(round: Round, dials: Shot) {
  _ = Storage.set(:local, storage_key, kept.write(round, dials))
}
