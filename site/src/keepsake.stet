// What's kept of one homemade dance between visits.
import json { Json }
import ./coaching { Stars }
import ./progress { Attempt, is_begun }
import ./puzzle { Puzzle }
import ./salvage { part, parts_of }

// `arrival` is higher for a dance that came to this browser later.
pub data Keepsake { arrival: Size = 0, best: Stars = 0, attempt: Attempt? = none }
pub Keepsake is Json { is_saved = true }

// Reads a save, and leaves out just the parts that are damaged.
pub fn Keepsake.from_save(text: Str) -> Keepsake {
  save = parts_of(text) else return Keepsake {}
  Keepsake {
    arrival: part<Size>(save, "arrival") else 0,
    best: part<Stars>(save, "best") else 0,
    attempt: part<Attempt>(save, "attempt"),
  }
}

// Whether the dance has anything to come back to.
pub fn Keepsake.has_played(self, puzzle: Puzzle) -> Bool { @best > 0 or is_begun(puzzle, @attempt) }

pub fn Keepsake.record(edit self, attempt: Attempt, stars: Stars) {
  claim @best == max(stars, old @best) and @attempt == attempt and @arrival == old @arrival

  @attempt = attempt
  if stars > @best { @best = stars }
}
