// Where the homemade dances are stored. Each has a key of its own, which has its code, so even a
// save that can't be read at all costs no other dance anything.
import json
import storage
import ./address
import ./dance { Dance }
import ./homemade { Homemade }
import ./keepsake { Keepsake }
import ./session

pub const prefix = "drum-tower-homemade/"

// It has a code just while a homemade dance is the one that was played last.
pub const last_played_key = "drum-tower-last-homemade"

live other_tabs = storage.watch(prefix, on.outside_change: session.catch_up())

pub fn key_of(dance: Homemade) -> Text { prefix + address.code_of(dance) }

pub fn stored(key: Str) -> Keepsake? { Keepsake.from_save(try Storage.get(:local, key)) }

pub fn all_stored() -> Map<Text, Keepsake> {
  var found = Map<Text, Keepsake>()
  for key in Storage.keys(:local) {
    if key.starts_with(prefix) and stored(key) is some(kept) { found[key] = kept }
  }

  found
}

// It's none if the key is damaged.
pub fn dance_at(key: Str) -> Homemade? {
  dance = try address.dance_in(key.trim_prefix(prefix))
  if key == key_of(dance) { dance } else { none }
}

// Stores a dance's new keepsake, if it has one. Returns false if the browser won't.
pub fn write(dance: Homemade, kept: read Keepsake?, is_last_played: Bool) -> Bool {
  is_refused = kept is some(latest) and not Storage.set(:local, key_of(dance), json.encode(latest))

  // If this fails too, the bare address just opens an earlier dance.
  if is_last_played { _ = note_last_played(dance) }
  not is_refused
}

// Stores a dance under its new title in place of its old, as the one that was played last. Returns
// false, and changes nothing, if the browser won't.
pub fn move(dance: Homemade, renamed: Homemade, kept: Keepsake) -> Bool {
  new_key = key_of(renamed)
  replaced = Storage.get(:local, new_key)
  if not Storage.set(:local, new_key, json.encode(kept)) { return false }

  // Without this note, the bare address would open the old title at its start.
  if not note_last_played(renamed) {
    _ = Storage.set(:local, new_key, replaced)
    return false
  }

  _ = Storage.set(:local, key_of(dance), none)
  true
}

// It's none if a numbered dance has been played since. A damaged one counts as the first dance.
pub fn last_played() -> Dance? {
  dance = address.dance_in(try Storage.get(:local, last_played_key)) else return :numbered(1)
  :homemade(dance)
}

fn note_last_played(dance: Homemade) -> Bool {
  Storage.set(:local, last_played_key, address.code_of(dance))
}

pub fn forget_last_played() { _ = Storage.set(:local, last_played_key, none) }
