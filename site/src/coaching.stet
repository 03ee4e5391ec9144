// The dance master's hints and marks.
import ./game { Game }
import ./geometry { tolerance }
import ./indexes { indexes }

pub const most_stars = 3

pub type Stars = Int where 0 <= it <= most_stars

// The next ring whose place in the solution to show. One that's wrong comes before one that's
// right, and a maypole before a free ring, since free rings are fitted around the others.
pub fn next_hint(game: Game, shown: [Size]) -> Size? {
  hidden = indexes(game.rings.size).filter(i => not shown.has(i))
  hidden.min_by(i => (is_as_hinted(game, i), not game.has_maypole(i)))
}

fn is_as_hinted(game: Game, index: Int) -> Bool {
  (ring, wanted) = (game.rings[index], game.puzzle.solution[index])
  ring.dancers == wanted.dancers
    and ring.center.squared_distance(wanted.center) <= tolerance * tolerance
}

// A solved square earns one star, another for keeping to par, and another for needing no hint.
pub fn stars(game: Game, hints: Size) -> Stars {
  claim (result == 0) == not game.is_solved()
  spec kept_to_par = game.dancers_moved <= game.puzzle.par()
  claim (result == 1) == (game.is_solved() and not kept_to_par and hints > 0)
  claim (result == 2) == (game.is_solved() and kept_to_par != (hints == 0))
  claim (result == 3) == (game.is_solved() and kept_to_par and hints == 0)

  if not game.is_solved() { return 0 }
  for_par = if game.dancers_moved <= game.puzzle.par() { 1 } else { 0 }
  for_no_hints = if hints == 0 { 1 } else { 0 }
  1 + for_par + for_no_hints
}

// Of two players who solve a dance, the one who moved no more dancers and took no more hints never
// gets fewer stars, however either has arranged the rings.
pub proof fn better_play_never_costs_a_star(
  game: Game,
  hints: Size,
  rival: Game,
  rival_hints: Size,
) {
  require identical(game.puzzle, rival.puzzle) and game.is_solved()
  require game.dancers_moved <= rival.dancers_moved and hints <= rival_hints
  claim stars(game, hints) >= stars(rival, rival_hints)
}
