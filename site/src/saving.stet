// Every dance and the draft are read and saved through here. What the browser refuses waits in this
// tab, until there's room or it gives way to another tab's save.
import json
import ./coaching { Stars }
import ./dance { Dance }
import ./draft { Draft }
import ./homemade { Homemade, Title }
import ./keepsake { Attempt, Keepsake }
import ./locker { locker }
import ./progress { Progress }
import ./puzzle { Puzzle }
import ./scorebook
import ./shelf { key_of, last_played_key }
import ./square { Square }
import ./unsaved { Unsaved }
import ./workshop

var unsaved = Map<Dance, Unsaved>()
var unsaved_draft: Draft? = none

// The dances that have unsaved play. The numbered ones come first, if there's room for only some.
pub live waiting = @unsaved.keys().sorted_by(dance => dance is :homemade(_))

pub fn is_unsaved(dance: Dance) -> Bool { @unsaved.has(dance) }
pub live is_draft_unsaved = @unsaved_draft is not none

fn stored(dance: Dance) -> Keepsake? {
  match dance {
    :numbered(number) => scorebook.stored.keepsake(number)
    :homemade(made) => shelf.stored(key_of(made))
  }
}

fn write(dance: Dance, latest: read Keepsake?, is_last_played: Bool) -> Bool {
  match dance {
    :numbered(number) => {
      if is_last_played { shelf.forget_last_played() }
      scorebook.write(number, latest, is_last_played)
    }
    :homemade(made) => shelf.write(made, latest, is_last_played)
  }
}

// What's stored of a dance, with whatever this tab still has to add. It's none for a homemade one
// that's new here.
pub fn kept(dance: Dance) -> Keepsake? {
  // A tab never sees fewer stars than are stored, and so renaming can't lose them.
  claim any stored(from) returned held {
    from == dance and (result?.best else 0) >= (held?.best else 0)
  }

  with_unsaved(dance, stored(dance))
}

fn with_unsaved(dance: Dance, take found: Keepsake?) -> Keepsake? {
  change = @unsaved.get(dance)?.onto(found else Keepsake {}) else return found
  change.latest
}

// The same for all the numbered dances, and then for all the homemade ones, by their keys.
pub live all_numbered = numbered_with_unsaved()

fn numbered_with_unsaved() -> Progress {
  var whole = copy scorebook.stored
  for dance in @waiting {
    :numbered(number) = dance else continue
    if with_unsaved(dance, whole.keepsake(number)) is some(latest) { whole.record(number, latest) }
  }

  whole
}

pub fn all_homemade() -> Map<Text, Keepsake> {
  var whole = shelf.all_stored()
  for dance in @waiting {
    :homemade(made) = dance else continue
    if kept(dance) is some(latest) { whole[key_of(made)] = latest }
  }

  whole
}

fn kept_or_new(dance: Dance) -> Keepsake { kept(dance) else Keepsake { arrival: next_arrival() } }

// Counting the dances wouldn't do, since one that's renamed can replace another. An arrival that
// nothing could follow is damage, and is passed over.
fn next_arrival() -> Size {
  all_homemade().values().filter_map(other => Size.of(other.arrival + 1)).max() else 1
}

pub fn last_played() -> Dance { shelf.last_played() else :numbered(scorebook.stored.current) }

// Saves an attempt, as the one that was played last. Returns false if it has given way to another
// tab's, which this one hadn't heard of.
pub fn record(dance: Dance, puzzle: Puzzle, attempt: Attempt, stars: Stars) -> Bool {
  // Saving a homemade dance touches no other dance's save.
  claim before Storage.set(key: written) {
    if dance is :homemade(made) { written == key_of(made) or written == last_played_key }
  }

  if dance is :numbered(_) { scorebook.read_again() }
  var change = copy @unsaved.get(dance) else Unsaved(puzzle, kept_or_new(dance))
  change.latest.record(attempt, stars)
  stands = not is_overtaken(dance, change)
  store(dance, change, is_last_played: true)
  stands
}

fn is_overtaken(dance: Dance, change: Unsaved) -> Bool {
  change.is_overtaken_by(stored(dance) else Keepsake {})
}

fn store(dance: Dance, change: Unsaved, is_last_played: Bool = false) {
  // A homemade dance's save has been put onto what the browser holds, and has at least its stars.
  claim before Storage.set(_, written, text) {
    dance is :numbered(_) or written == last_played_key or any shelf.stored(from) returned found {
      from == written
        and change.onto(found else Keepsake {}) is some(left)
        and text == json.encode(left.latest)
        and left.latest.best >= (found?.best else 0)
    }
  }

  left = change.onto(stored(dance) else Keepsake {})
  if not write(dance, left?.latest, is_last_played) and left is some(refused) {
    @unsaved[dance] = refused
  } else {
    _ = @unsaved.swap_remove(dance)
  }
}

// Drops each attempt that another tab's has overtaken, and saves any better stars that it had won.
pub fn give_way() {
  scorebook.read_again()
  for dance in copy @waiting {
    change = copy @unsaved[dance]
    if is_overtaken(dance, change) { store(dance, change) }
  }
}

live stored_draft = locker(
  "drum-tower-draft",
  Draft.of(Square {}),
  Draft.from_save,
  on.outside_change: take_stored_draft(),
)

pub live draft = @unsaved_draft else @stored_draft.value

pub fn record_draft(changed: Draft) {
  store_draft(changed)
  if not @is_draft_unsaved { try_again() }
}

fn store_draft(changed: Draft) {
  if @stored_draft.read_again() and @is_draft_unsaved { return take_stored_draft() }
  is_stored = changed == @stored_draft.value or @stored_draft.set(changed)
  @unsaved_draft = if is_stored { none } else { changed }
}

// A draft has no stars to put onto another tab's, so it gives way whole.
fn take_stored_draft() {
  @unsaved_draft = none
  workshop.catch_up()
}

// A save that goes through calls this, since there may now be room for those that didn't.
pub fn try_again() {
  scorebook.read_again()
  for dance in copy @waiting { store(dance, copy @unsaved[dance]) }
  if copy @unsaved_draft is some(changed) { store_draft(changed) }
}

pub type Refusal = title_taken | not_stored

// Moves a dance's save to its new title. The same dance may be there already, and is replaced only
// if it hasn't been played.
pub fn rename(dance: Homemade, renamed: Homemade) {
  require key_of(renamed) != key_of(dance)

  // No third dance's save is touched, nor the draft.
  claim before Storage.set(key: written) {
    written == key_of(dance) or written == key_of(renamed) or written == last_played_key
  }

  // The old save goes only once all of it is stored under the new title, and never after a refusal.
  claim before Storage.set(key: written) {
    written != key_of(dance) or any kept_or_new(from) returned moved {
      from == :homemade(dance)
        and Storage.set(:local, key_of(renamed), json.encode(moved)) returned true
    }
  }

  claim succeeds == (Storage.set(key: key_of(dance)) called)

  // Nothing is written if the dance has been played under the new title.
  claim before Storage.set(_, _, _) {
    any kept(from) returned twin {
      from == :homemade(renamed)
        and not (twin is some(found) and found.has_played(() => renamed.puzzle))
    }
  }

  if kept(:homemade(renamed)) is some(twin) and twin.has_played(() => renamed.puzzle) {
    fail Refusal.title_taken
  }

  if not shelf.move(dance, renamed, kept_or_new(:homemade(dance))) { fail Refusal.not_stored }
  _ = @unsaved.swap_remove(:homemade(dance))
  _ = @unsaved.swap_remove(:homemade(renamed))
}

// Under any title, a save gives the same square, score and hints, which earn the same stars.
pub proof fn renaming_keeps_progress(dance: Homemade, title: Title, save: Keepsake) {
  was = save.take_up(dance.puzzle)
  now = save.take_up(dance.retitled(title).puzzle)
  claim now == was
  claim coaching.stars(now.0, now.1.size) == coaching.stars(was.0, was.1.size)
}
