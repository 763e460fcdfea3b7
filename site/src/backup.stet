// Copies of what the page keeps. A browser that's killed can lose a minute of its texts, but a file
// is on disk at once. The texts still come first, since they can be read with no wait, and are
// written even if the tab is closing.
import json { Json }

// The stamp is also kept among the texts, so a copy with a later one has outlived its original.
data Backup { stamp: Int, text: Text }
Backup is Json { is_saved = true }

// There may be a copy all the same, so it mustn't be written over unseen.
pub data Unavailable {}

fn stamp_key(key: Str) -> Text { "{key}.backup" }
fn latest_stamp(key: Str) -> Int { Storage.get(:local, stamp_key(key))?.to_int() else 0 }

fn open(key: Str) -> Backup? {
  match await Storage.get_file(key) {
    :found(file) => json.try_decode<Backup>(try await Files.read_text(file))
    :missing => none
    :failed(_) => fail Unavailable {}
  }
}

// Returns none if there's no copy, or if it makes no sense.
pub fn read(key: Str) -> Text? { (await open(key))?.text }

// If the browser refuses, the earlier copy stays, and its stamp shows that it's out of date.
pub fn write(key: Str, text: Str) {
  // The clock passes a stamp that has been lost, and the count passes a clock that's been put back.
  stamp = max(Clock.now().ms(), latest_stamp(key).checked_add(1) else 0)
  _ = Storage.set(:local, stamp_key(key), "{stamp}")
  contents = json.encode(Backup { stamp, text })
  _ = await Storage.set_file(key, Files.from_bytes(key, "application/json", contents))
}

// Call this whenever the text under `key` has been set. A slider sets it faster than a disk can
// follow, so this skips to the latest.
pub action renew(key: Text) {
  skip if running for key

  var copied: Text? = none
  while Storage.get(:local, key) is some(text) and text != copied {
    await write(key, text)
    copied = text
  }
}

// Call this as the page opens. It returns the text that a force quit has taken from `key`, if any.
// If it's the copy that's behind, as when a tab was closed in mid-write, that's renewed.
pub fn find_lost(key: Str) -> Text? {
  found = await open(key) catch _ { return none }
  if found?.text == Storage.get(:local, key) { return none }
  if found is some(backup) and backup.stamp > latest_stamp(key) { return backup.text }
  renew(key)
  none
}
