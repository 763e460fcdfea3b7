// All that the browser keeps. Each thing is a text in its storage, which can be read with no wait,
// and is written even if the tab is closing. A browser that's killed can lose a minute of those
// texts, so each also has a backup in a file, which is on disk at once.
//
//   Key         What it holds                        After a force quit
//   round       one round, as in rules/kept.stet     the later copy wins
//   muted       whether the sound is muted           the later copy wins
//   scorebook   the stars, as in rules/score.stet    each dish has the better of the two copies
import json
import storage
import ./backup { Backup }
import ./rules/kept
import ./rules/round { Round }
import ./rules/score { Scorebook, Stars }
import ./rules/shot { Shot }

const round_key = "round"
const muted_key = "muted"
const stars_key = "scorebook"

// The round. It isn't in a slot, which would follow what other tabs save.

pub var has_played = false

pub fn round_text() -> Text? { Storage.get(:local, round_key) }
pub fn lost_round_text() -> Text? { await find_later(round_key) }

// Call this for each thing that the player does to the round or the dials, and for nothing else, so
// that the round which is kept is from the tab that was last played in. If the browser refuses,
// play goes on without a word, since a notice would come with every turn of a dial.
pub fn keep_round(round: Round, dials: Shot) {
  @has_played = true
  if Storage.set(:local, round_key, kept.write(round, dials)) { back_up(round_key) }
}

// Muting.

live muting = storage.slot(muted_key, false)
pub live is_muted = @muting.value
var has_toggled_mute = false

pub fn toggle_mute() {
  @has_toggled_mute = true
  @muting.set(not @is_muted)
  back_up(muted_key)
}

task recover_mute {
  run while not @has_toggled_mute

  text = await find_later(muted_key) else return
  @muting.set(json.try_decode<Bool>(text) else false)
}

// How the later copy wins. A backup's stamp is also kept among the texts, so a backup with a later
// stamp than that has outlived its original.

fn stamp_key(key: Str) -> Text { "{key}.backup" }
fn latest_stamp(key: Str) -> Int { Storage.get(:local, stamp_key(key))?.to_int() else 0 }

// A slider sets a text faster than a disk can follow, so this skips to the latest.
action back_up(key: Text) {
  skip if running for key

  var copied: Text? = none
  while Storage.get(:local, key) is some(text) and text != copied {
    // The clock passes a stamp that was lost, and the count passes a clock that's been put back.
    stamp = max(Clock.now().ms(), latest_stamp(key).checked_add(1) else 0)
    _ = Storage.set(:local, stamp_key(key), "{stamp}")
    await backup.write(key, Backup { stamp, text })
    copied = text
  }
}

// Returns the text that a force quit has taken from `key`, if any. If it's the backup that's
// behind, as when a tab was closed in mid-write, that's renewed.
fn find_later(key: Str) -> Text? {
  found = await backup.read(key) catch _ { return none }
  if found?.text == Storage.get(:local, key) { return none }
  if found is some(Backup { stamp, text }) and stamp > latest_stamp(key) { return text }
  back_up(key)
  none
}

// The stars.

live stars = storage.slot(stars_key, Scorebook(), from_text: score.read)
pub live scorebook = @stars.value

pub fn record_stars(dish: Str, earned: Stars) { @stars.change(book => book.record(dish, earned)) }

// Either copy may have stars that the other lacks. So each is given the other's, and it doesn't
// matter which is later. A backup's format has a stamp, which here is always 0.
task merge_stars {
  restart on @scorebook

  found = await backup.read(stars_key) catch _ { return }
  backed_up = score.read(found?.text else "") else Scorebook()
  both = @scorebook.with_best_of(backed_up)
  if both != @scorebook { @stars.change(book => book = book.with_best_of(both)) }
  if both != backed_up {
    await backup.write(stars_key, Backup { stamp: 0, text: json.encode(both) })
  }
}
