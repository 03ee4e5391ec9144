// What's kept between visits.
import json { Json }
import ./coaching { Stars }
import ./game { Game }
import ./program { DanceNumber }
import ./puzzle { Puzzle }
import ./ring { Ring }
import ./salvage { intact_items, part, parts_of }

pub data Attempt { rings: List<Ring>, dancers_moved: Size, hinted: List<Size> }
pub Attempt is Json

fn Attempt.game(self, puzzle: Puzzle) -> Game? { Game.resume(puzzle, @rings, @dancers_moved) }

pub data Progress {
  current: DanceNumber = 1,
  attempts: Map<Int, Attempt> = Map(),
  best: Map<Int, Stars> = Map(),
}

pub Progress is Json { is_saved = true }

// Reads a save, and leaves out just the parts that are damaged.
pub fn Progress.from_save(text: Str) -> Progress? {
  whole = json.try_decode<Progress>(text) else return from_parts(text)
  numbers = whole.attempts.keys() + whole.best.keys()
  if numbers.all(number => DanceNumber.of(number) is not none) { whole } else { from_parts(text) }
}

// It's none if the text has no parts to tell apart.
fn from_parts(text: Str) -> Progress? {
  save = try parts_of(text)
  var progress = Progress { current: part<DanceNumber>(save, "current") else 1 }
  for (number, stars) in intact_items<(DanceNumber, Stars)>(save, "best") {
    progress.best[number] = max(stars, progress.stars(number))
  }

  for (number, attempt) in intact_items<(DanceNumber, Attempt)>(save, "attempts") {
    // If damage has given two attempts one number, it goes to the one that fits that dance.
    is_stray = progress.attempts.has(number) and attempt.game(program.puzzle(number)) is none
    if not is_stray { progress.attempts[number] = attempt }
  }

  progress
}

pub fn Progress.stars(self, number: DanceNumber) -> Stars { @best.get(number) else 0 }

pub fn Progress.record(edit self, number: DanceNumber, attempt: Attempt?, stars: Stars) {
  // Dancing again never costs a star.
  claim every dance: DanceNumber { @stars(dance) >= old @stars(dance) }
  claim @stars(number) >= stars

  // No star is made up either, and no other dance is touched.
  claim (@best.get(number) else 0) == max(stars, old @best.get(number) else 0)
  claim @current == number and @attempts.get(number) == attempt
  claim every other: Int {
    other == number
      or (@best.get(other) == old @best.get(other)
        and @attempts.get(other) == old @attempts.get(other))
  }

  @current = number
  if attempt is some(kept) { @attempts[number] = kept } else { _ = @attempts.swap_remove(number) }
  if stars > @stars(number) { @best[number] = stars }
}

pub fn Progress.resume(self, number: DanceNumber) -> (Game, List<Size>) {
  take_up(program.puzzle(number), @attempts.get(number))
}

// A dance as it was left, with its hints. It starts afresh if what's saved doesn't fit the puzzle.
pub fn take_up(puzzle: Puzzle, saved: read Attempt?) -> (Game, List<Size>) {
  if saved is some(attempt) and attempt.game(puzzle) is some(game) {
    return (game, List.filled_by(game.rings.size, i => Size(i)).filter(i => attempt.hinted.has(i)))
  }

  (Game(puzzle), [])
}

// Whether a dance has anything to come back to. Just opening one saves an attempt, so this may have
// to make its puzzle, which takes a few milliseconds.
pub fn Progress.has_played(self, number: DanceNumber) -> Bool {
  if @stars(number) > 0 { return true }
  if not @attempts.has(number) { return false }
  is_begun(program.puzzle(number), @attempts.get(number))
}

// Whether an attempt has a hint that counts, or a square or score that differs from the start.
pub fn is_begun(puzzle: Puzzle, saved: read Attempt?) -> Bool {
  (game, hinted) = take_up(puzzle, saved)
  not hinted.is_empty() or game != Game(game.puzzle)
}
