// The dance master's hints and marks.
import ./game { Game }
import ./geometry { tolerance }

pub const most_stars = 3

pub type Stars = Int where 0 <= it <= most_stars

// The next ring whose place in the solution to show. One that's wrong comes before one that's
// right, and a maypole before a free ring, since free rings are fitted around the others.
pub fn next_hint(game: Game, shown: [Size]) -> Size? {
  hidden = List.filled_by(game.rings.size, i => Size(i)).filter(i => not shown.has(i))
  hidden.min_by(i => (is_as_hinted(game, i), not game.has_maypole(i)))
}

fn is_as_hinted(game: Game, index: Int) -> Bool {
  (ring, wanted) = (game.rings[index], game.puzzle.solution[index])
  ring.dancers == wanted.dancers
    and ring.center.squared_distance(wanted.center) <= tolerance * tolerance
}

// A solved square earns one star, another for keeping to par, and another for needing no hint.
pub fn stars(game: Game, hints: Size) -> Stars {
  claim (result == 0) == not game.is_solved()

  if not game.is_solved() { return 0 }
  for_par = if game.dancers_moved <= game.puzzle.par() { 1 } else { 0 }
  for_no_hints = if hints == 0 { 1 } else { 0 }
  1 + for_par + for_no_hints
}
