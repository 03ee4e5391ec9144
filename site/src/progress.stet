// The save that the numbered dances share. It's stored as two maps, and gives and takes one dance's
// part as a Keepsake.
import json { Json }
import ./coaching { Stars }
import ./keepsake { Attempt, Keepsake }
import ./program { DanceNumber }
import ./salvage { intact_items, part, parts_of }

pub data Progress {
  current: DanceNumber = 1,
  attempts: Map<Int, Attempt> = Map(),
  best: Map<Int, Stars> = Map(),
}

pub Progress is Json { is_saved = true }

// Reads a save, and leaves out just the parts that are damaged.
pub fn Progress.from_save(text: Str) -> Progress? {
  whole = json.try_decode<Progress>(text) else return from_parts(text)
  numbers = whole.attempts.keys() + whole.best.keys()
  if numbers.all(number => DanceNumber.of(number) is not none) { whole } else { from_parts(text) }
}

// It's none if the text has no parts to tell apart.
fn from_parts(text: Str) -> Progress? {
  save = try parts_of(text)
  var progress = Progress { current: part<DanceNumber>(save, "current") else 1 }
  for (number, stars) in intact_items<(DanceNumber, Stars)>(save, "best") {
    progress.best[number] = max(stars, progress.stars(number))
  }

  for (number, attempt) in intact_items<(DanceNumber, Attempt)>(save, "attempts") {
    // If damage has given two attempts one number, it goes to the one that fits that dance.
    is_misfiled = progress.attempts.has(number) and attempt.game(program.puzzle(number)) is none
    if not is_misfiled { progress.attempts[number] = attempt }
  }

  progress
}

pub fn Progress.stars(self, number: DanceNumber) -> Stars { @best.get(number) else 0 }

pub fn Progress.keepsake(self, number: DanceNumber) -> Keepsake {
  Keepsake { best: @stars(number), attempt: @attempts.get(number) }
}

pub fn Progress.record(edit self, number: DanceNumber, kept: Keepsake) {
  // Dancing again never costs a star.
  claim every dance: DanceNumber { @stars(dance) >= old @stars(dance) }
  claim @stars(number) >= kept.best

  // No star is made up either, and no other dance is touched.
  claim (@best.get(number) else 0) == max(kept.best, old @best.get(number) else 0)
  claim @current == number and @attempts.get(number) == kept.attempt
  claim every other: Int {
    other == number
      or (@best.get(other) == old @best.get(other)
        and @attempts.get(other) == old @attempts.get(other))
  }

  @current = number
  if kept.attempt is some(attempt) {
    @attempts[number] = attempt
  } else {
    _ = @attempts.swap_remove(number)
  }

  if kept.best > @stars(number) { @best[number] = kept.best }
}
