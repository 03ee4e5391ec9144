// The numbered dances' attempts and stars, which share one save.
import ./coaching { Stars }
import ./keepsake { Attempt, Keepsake }
import ./locker { locker }
import ./program { DanceNumber }
import ./progress { Progress }
import ./puzzle { Puzzle }
import ./session
import ./unsaved { Unsaved }

live saved =
  locker("drum-tower", Progress {}, Progress.from_save, on.outside_change: session.catch_up())

// What the browser wouldn't store.
var unsaved = Map<DanceNumber, Unsaved>()

pub live has_unsaved = not @unsaved.is_empty()
pub fn is_unsaved(number: DanceNumber) -> Bool { @unsaved.has(number) }

// What's stored, with whatever this tab still has to add to it.
pub live progress = with_unsaved()

fn with_unsaved() -> Progress {
  var whole = copy @saved.value
  for number, change in @unsaved {
    left = change.onto(stored(number)) else continue
    whole.record(number, left.latest)
  }

  whole
}

fn stored(number: DanceNumber) -> Keepsake { @saved.value.keepsake(number) }

// Returns false if the attempt has given way to another tab's, which this one hadn't heard of.
pub fn record(number: DanceNumber, puzzle: Puzzle, latest: Attempt, stars: Stars) -> Bool {
  _ = @saved.read_again()
  var change = copy @unsaved.get(number) else Unsaved(puzzle, stored(number))
  change.latest.record(latest, stars)
  stands = not change.is_overtaken_by(stored(number))
  store(number, change, number)
  stands
}

fn store(number: DanceNumber, change: Unsaved, last_played: DanceNumber) {
  var whole = copy @saved.value
  left = change.onto(stored(number))
  if left is some(added) { whole.record(number, added.latest) }

  whole.current = last_played
  if whole != @saved.value and not write(whole, number) and left is some(refused) {
    @unsaved[number] = refused
  } else {
    _ = @unsaved.swap_remove(number)
  }
}

fn write(whole: Progress, changed: DanceNumber) -> Bool {
  // It has every stored star, and every other dance's attempt.
  proved require every dance: DanceNumber {
    whole.stars(dance) >= @saved.value.stars(dance)
      and (dance == changed or whole.attempts.get(dance) == @saved.value.attempts.get(dance))
  }

  @saved.set(whole)
}

// Drops each attempt that another tab's has overtaken, and saves any better stars that it had won.
pub fn give_way() {
  _ = @saved.read_again()
  for number, change in copy @unsaved {
    if change.is_overtaken_by(stored(number)) { store(number, change, @saved.value.current) }
  }
}

pub fn try_again() {
  _ = @saved.read_again()
  for number, change in copy @unsaved { store(number, change, @saved.value.current) }
}
