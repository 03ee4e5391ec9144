// Shows that any puzzle can be won in par. The page never calls this, which is here to be proved.
import ./game { Game }
import ./puzzle { Puzzle }
import ./ring { Ring, dancers_between, headcount }

// It has only a player's two moves, since a game can't be changed in any other way.
pub fn win_in_par(puzzle: Puzzle) -> Game {
  claim terminates
  claim never panics except [Game.send_dancer]  // Which would, if the score passed 2^56.
  claim succeeds
    and result.puzzle == puzzle
    and result.is_solved()
    and result.dancers_moved == puzzle.par()

  solution = puzzle.solution
  var game = Game(puzzle)
  loop {
    decreases dancers_between(game.rings, solution)
    invariant identical(game.puzzle, puzzle)
    invariant game.rings.size == solution.size and headcount(game.rings) == headcount(solution)
    invariant game.dancers_moved + dancers_between(game.rings, solution) == puzzle.par()

    from = first_larger(game.rings, solution) else break
    to = first_larger(solution, game.rings) else panic("the headcounts are equal")
    game.send_dancer(from, to)
  }

  for i, ring in solution {
    invariant identical(game.puzzle, puzzle) and game.dancers_moved == puzzle.par()
    invariant every j in 0..solution.size { game.rings[j].dancers == solution[j].dancers }
    invariant every j in 0..i { game.rings[j] == solution[j] }

    game.place(i, ring.center)
  }

  game
}

// The first ring that has more dancers than its counterpart.
fn first_larger(rings: [Ring], others: [Ring]) -> Size? {
  proved require rings.size == others.size and headcount(rings) == headcount(others)
  claim if result is some(i) { i < rings.size and rings[i].dancers > others[i].dancers }
  claim if result is none {
    every i in 0..rings.size { rings[i].dancers == others[i].dancers }
  }

  for i, ring in rings {
    if ring.dancers > others[i].dancers { return i }
  }

  none
}
