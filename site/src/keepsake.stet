// What's kept of one dance between visits.
import json { Json }
import ./coaching { Stars }
import ./game { Game }
import ./indexes { indexes }
import ./puzzle { Puzzle }
import ./ring { Ring }
import ./salvage { part, parts_of }

pub data Attempt { rings: List<Ring>, dancers_moved: Size, hinted: List<Size> }
pub Attempt is Json

pub fn Attempt.game(self, puzzle: Puzzle) -> Game? { Game.resume(puzzle, @rings, @dancers_moved) }

// `arrival` is higher for a homemade dance that came to this browser later, and 0 for a numbered
// one.
pub data Keepsake { arrival: Size = 0, best: Stars = 0, attempt: Attempt? = none }
pub Keepsake is Json { is_saved = true }

// Reads a homemade dance's save, and leaves out just the parts that are damaged.
pub fn Keepsake.from_save(text: Str) -> Keepsake {
  save = parts_of(text) else return Keepsake {}
  Keepsake {
    arrival: part<Size>(save, "arrival") else 0,
    best: part<Stars>(save, "best") else 0,
    attempt: part<Attempt>(save, "attempt"),
  }
}

pub fn Keepsake.record(edit self, attempt: Attempt, stars: Stars) {
  claim @best == max(stars, old @best) and @attempt == attempt and @arrival == old @arrival

  @attempt = attempt
  if stars > @best { @best = stars }
}

// The dance as it was left, with its hints. It starts afresh if the attempt doesn't fit the puzzle.
pub fn Keepsake.take_up(self, puzzle: Puzzle) -> (Game, List<Size>) {
  if @attempt is some(attempt) and attempt.game(puzzle) is some(game) {
    return (game, indexes(game.rings.size).filter(i => attempt.hinted.has(i)))
  }

  (Game(puzzle), [])
}

// Whether it has a star, a hint that counts, or a square or score that differs from the start. A
// numbered dance's puzzle takes a few milliseconds to make, so it's asked for only if it's needed.
pub fn Keepsake.has_played(self, puzzle: fn() -> Puzzle) -> Bool {
  if @best > 0 { return true }
  if @attempt is none { return false }
  (game, hinted) = @take_up(puzzle())
  not hinted.is_empty() or game != Game(game.puzzle)
}
