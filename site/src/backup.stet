// The file that holds a copy of a saved text. saves.stet says when one is written and believed.
import json { Json }

pub data Backup { stamp: Int, text: Text }
pub Backup is Json { is_saved = true }

// There may be a backup all the same, so it mustn't be written over unseen.
pub data Unavailable {}

// Returns none if there's no backup, or if it makes no sense.
pub fn read(key: Str) -> Backup? {
  match await Storage.get_file(key) {
    :found(file) => json.try_decode<Backup>(try await Files.read_text(file))
    :missing => none
    :failed(_) => fail Unavailable {}
  }
}

// If the browser refuses, the earlier backup stays.
pub fn write(key: Str, backup: Backup) {
  _ = await Storage.set_file(key, Files.from_bytes(key, "application/json", json.encode(backup)))
}
