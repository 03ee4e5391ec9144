// The homemade dances that have been made or opened here. Each is saved under a key of its own,
// which has its code, so even a save that can't be read at all costs no other dance anything.
import json
import ./address
import ./coaching { Stars }
import ./dance { Dance }
import ./homemade { Homemade, Title }
import ./keepsake { Attempt, Keepsake }
import ./unsaved { Unsaved }

pub const prefix = "drum-tower-homemade/"

// It has a code just while a homemade dance is the one that was played last.
const last_played_key = "drum-tower-last-homemade"

// What the browser wouldn't store, by its key.
var unsaved = Map<Text, Unsaved>()

pub fn is_unsaved(dance: Homemade) -> Bool { @unsaved.has(key_of(dance)) }

fn key_of(dance: Homemade) -> Text { prefix + address.code_of(dance) }

fn keys() -> Set<Text> {
  Set.of(Storage.keys(:local).filter(key => key.starts_with(prefix)) + @unsaved.keys())
}

fn stored(key: Str) -> Keepsake? { Keepsake.from_save(try Storage.get(:local, key)) }

// What's stored now, with whatever this tab still has to add to it.
fn read(key: Str) -> Keepsake? {
  // A tab never sees fewer stars than are stored, and so renaming can't lose them.
  claim any stored(from) returned held {
    from == key and (result?.best else 0) >= (held?.best else 0)
  }

  found = stored(key)
  change = @unsaved.get(key)?.onto(found else Keepsake {}) else return found
  change.latest
}

fn read_or_new(key: Str) -> Keepsake { read(key) else Keepsake { arrival: next_arrival() } }

// Counting the dances wouldn't do, since one that's renamed can replace another. An arrival that
// nothing could follow is damage, and is passed over.
fn next_arrival() -> Size {
  keys().filter_map(key => Size.of((try read(key)).arrival + 1)).max() else 1
}

pub fn keepsake(dance: Homemade) -> Keepsake { read(key_of(dance)) else Keepsake {} }

pub data Entry { key code: Text, dance: Homemade, best: Stars }

// Newest first.
pub fn entries() -> List<Entry> {
  var found = List<(Size, Entry)>()
  for key in keys() {
    code = key.trim_prefix(prefix)
    dance = address.dance_in(code) else continue
    keepsake = read(key) else continue
    if key == key_of(dance) {
      found.push((keepsake.arrival, Entry { code, dance, best: keepsake.best }))
    }
  }

  found.sorted_by(((arrival, _)) => -arrival).map(((_, entry)) => entry)
}

// Returns false if the attempt has given way to another tab's, which this one hadn't heard of.
pub fn record(dance: Homemade, latest: Attempt, stars: Stars) -> Bool {
  // No other dance's save is touched.
  claim before Storage.set(key: written) { written == key_of(dance) or written == last_played_key }

  key = key_of(dance)
  var change = copy @unsaved.get(key) else Unsaved(dance.puzzle, read_or_new(key))
  change.latest.record(latest, stars)
  stands = not is_overtaken(key, change)
  store(key, change)

  // If this fails too, the bare address just opens an earlier dance.
  _ = Storage.set(:local, last_played_key, address.code_of(dance))
  stands
}

fn is_overtaken(key: Str, change: Unsaved) -> Bool {
  change.is_overtaken_by(stored(key) else Keepsake {})
}

fn store(key: Str, change: Unsaved) {
  // What's written has been put onto what the browser holds, and has at least its stars.
  claim before Storage.set(_, written, text) {
    any stored(from) returned found {
      from == written
        and change.onto(found else Keepsake {}) is some(left)
        and text == json.encode(left.latest)
        and left.latest.best >= (found?.best else 0)
    }
  }

  if change.onto(stored(key) else Keepsake {}) is some(left)
      and not Storage.set(:local, key, json.encode(left.latest)) {
    @unsaved[key] = left
  } else {
    _ = @unsaved.swap_remove(key)
  }
}

// Drops each attempt that another tab's has overtaken, and saves any better stars that it had won.
pub fn give_way() {
  for key, change in copy @unsaved {
    if is_overtaken(key, change) { store(key, change) }
  }
}

pub fn try_again() {
  for key, change in copy @unsaved { store(key, change) }
}

pub type Refusal = title_taken | not_stored

// Moves a dance's save to the key that has its new title, and notes it as the one played last.
// That key may have the same dance already, which is replaced only if it hasn't been played.
pub fn rename(dance: Homemade, renamed: Homemade) {
  require key_of(renamed) != key_of(dance)

  // No third dance's save is touched, nor the draft.
  claim before Storage.set(key: written) {
    written == key_of(dance) or written == key_of(renamed) or written == last_played_key
  }

  // The old save goes only once all of it is stored under the new title, and never after a refusal.
  claim before Storage.set(key: written) {
    written != key_of(dance) or any read_or_new(from) returned kept {
      from == written and Storage.set(:local, key_of(renamed), json.encode(kept)) returned true
    }
  }

  claim succeeds == (Storage.set(key: key_of(dance)) called)

  // Nothing is written if the dance has been played under the new title.
  claim before Storage.set(_, _, _) {
    any read(from) returned twin {
      from == key_of(renamed)
        and not (twin is some(found) and found.has_played(() => renamed.puzzle))
    }
  }

  (old_key, new_key) = (key_of(dance), key_of(renamed))
  if read(new_key) is some(twin) and twin.has_played(() => renamed.puzzle) {
    fail Refusal.title_taken
  }

  (keepsake, replaced) = (read_or_new(old_key), Storage.get(:local, new_key))
  if not Storage.set(:local, new_key, json.encode(keepsake)) { fail Refusal.not_stored }

  // Without this note, the bare address would open the old title at its start.
  if not Storage.set(:local, last_played_key, address.code_of(renamed)) {
    _ = Storage.set(:local, new_key, replaced)
    fail Refusal.not_stored
  }

  _ = Storage.set(:local, old_key, none)
  @unsaved.retain((key, _) => key != old_key and key != new_key)
}

// Under any title, a save gives the same square, score and hints, which earn the same stars.
pub proof fn renaming_keeps_progress(dance: Homemade, title: Title, kept: Keepsake) {
  was = kept.take_up(dance.puzzle)
  now = kept.take_up(dance.retitled(title).puzzle)
  claim now == was
  claim coaching.stars(now.0, now.1.size) == coaching.stars(was.0, was.1.size)
}

// It's none if a numbered dance has been played since. A damaged one counts as the first dance.
pub fn last_played() -> Dance? {
  dance = address.dance_in(try Storage.get(:local, last_played_key)) else return :numbered(1)
  :homemade(dance)
}

pub fn forget_last_played() { _ = Storage.set(:local, last_played_key, none) }
