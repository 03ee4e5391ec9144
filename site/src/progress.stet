// What's kept between visits.
import json { Json }
import ./coaching { Stars }
import ./game { Game }
import ./program { DanceNumber }
import ./ring { Ring }

pub data Attempt { rings: List<Ring>, dancers_moved: Size, hinted: List<Size> }
pub Attempt is Json

pub data Progress {
  current: DanceNumber = 1,
  attempts: Map<Int, Attempt> = Map(),
  best: Map<Int, Stars> = Map(),
}

pub Progress is Json

pub fn Progress.from_save(text: Str) -> Progress? { json.try_decode<Progress>(text) }

pub fn Progress.stars(self, number: DanceNumber) -> Stars { @best.get(number) else 0 }

pub fn Progress.record(edit self, number: DanceNumber, attempt: Attempt, stars: Stars) {
  // Dancing again never costs a star.
  claim every dance: DanceNumber { @stars(dance) >= old @stars(dance) }
  claim @stars(number) >= stars

  // No star is made up either, and no other dance is touched.
  claim (@best.get(number) else 0) == max(stars, old @best.get(number) else 0)
  claim @current == number and @attempts.get(number) == attempt
  claim every other: Int {
    other == number
      or (@best.get(other) == old @best.get(other)
        and @attempts.get(other) == old @attempts.get(other))
  }

  @current = number
  @attempts[number] = attempt
  if stars > @stars(number) { @best[number] = stars }
}

// A dance as it was left, with its hints. It starts afresh if what's saved doesn't fit the puzzle.
pub fn Progress.resume(self, number: DanceNumber) -> (Game, List<Size>) {
  puzzle = program.puzzle(number)
  if @attempts.get(number) is some(attempt)
      and Game.resume(puzzle, attempt.rings, attempt.dancers_moved) is some(game) {
    return (game, List.filled_by(game.rings.size, i => Size(i)).filter(i => attempt.hinted.has(i)))
  }

  (Game(puzzle), [])
}
