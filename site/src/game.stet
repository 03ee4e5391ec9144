// A puzzle in play, and the two moves that a player has.
import ./geometry { Point }
import ./judge
import ./layout { Layout }
import ./puzzle { Puzzle, is_rearrangement }
import ./ring { Ring, dancers_between, headcount, transfer }

pub type Game {
  pub readonly puzzle: Puzzle,
  pub readonly rings: List<Ring>,
  pub readonly dancers_moved: Size,
}
  claim @rings.size == @puzzle.start.size
  // No dancer is ever gained or lost.
  claim headcount(@rings) == headcount(@puzzle.start)
  claim every i in 0..@rings.size {
    if @puzzle.roles[i].has_maypole { @rings[i].center == @puzzle.start[i].center }
  }
  // No move changes the puzzle, and so par. The score goes up by the dancers who changed rings,
  // which makes moving a ring free.
  claim every method {
    identical(@puzzle, old @puzzle)
      and @dancers_moved == old @dancers_moved + dancers_between(old @rings, @rings)
  }

pub fn Game.new(puzzle: Puzzle) -> Game {
  claim result.puzzle == puzzle and result.rings == puzzle.start and result.dancers_moved == 0

  Game { puzzle, rings: puzzle.start, dancers_moved: 0 }
}

// Takes up a saved game, unless its rings couldn't have come from this puzzle.
pub fn Game.resume(puzzle: Puzzle, rings: [Ring], dancers_moved: Size) -> Game? {
  spec has_same_dancers =
    rings.size == puzzle.start.size and headcount(rings) == headcount(puzzle.start)
  claim (result is not none)
    == (has_same_dancers and every i, role in puzzle.roles {
      if role.has_maypole { rings[i].center == puzzle.start[i].center }
    })

  claim if result is some(game) {
    game.puzzle == puzzle and game.rings == rings and game.dancers_moved == dancers_moved
  }

  if not is_rearrangement(puzzle.roles, puzzle.start, rings) { return none }
  Game { puzzle, rings, dancers_moved }
}

pub fn Game.is_solved(self) -> Bool {
  claim result == judge.fits(@puzzle.plan, @rings)

  @puzzle.plan.is_met_by(@rings)
}

pub fn Game.has_maypole(self, index: Int) -> Bool { @puzzle.roles[index].has_maypole }

pub fn Game.layout(self) -> Layout {
  claim result.plan == @puzzle.plan and result.rings == @rings
  claim every i, role in @puzzle.roles { result.maypoles[i] == role.has_maypole }

  Layout {
    plan: @puzzle.plan,
    maypoles: @puzzle.roles.map(role => role.has_maypole),
    rings: @rings,
  }
}

// Moves a ring, unless a maypole holds it. It may land on anything, which is for the judge to say.
pub fn Game.place(edit self, index: Int, center: Point) {
  require 0 <= index < @rings.size
  claim @puzzle.roles[index].has_maypole or @rings[index].center == center
  claim @rings[index].dancers == old @rings[index].dancers
  claim @dancers_moved == old @dancers_moved
  claim every i in 0..@rings.size { i == index or @rings[i] == old @rings[i] }

  if not @has_maypole(index) { @rings[index].center = center }
}

pub fn Game.send_dancer(edit self, from: Int, to: Int) {
  require 0 <= from < @rings.size and 0 <= to < @rings.size
  claim succeeds == (from != to and old @rings[from].dancers > 4 and old @rings[to].dancers < 12)
  claim if fails { identical(self, old self) }
  claim if succeeds {
    @rings[from].dancers == old @rings[from].dancers - 1
      and @rings[to].dancers == old @rings[to].dancers + 1
      and @dancers_moved == old @dancers_moved + 1
  }

  claim every i in 0..@rings.size {
    @rings[i].center == old @rings[i].center
      and (i == from or i == to or @rings[i] == old @rings[i])
  }

  transfer(edit @rings, from, to)
  @dancers_moved += 1
}

// Wherever its rings have been put, a game isn't solved while they all have the counts that they
// began with.
pub proof fn dragging_is_not_enough(game: Game) {
  require every i in 0..game.rings.size { game.rings[i].dancers == game.puzzle.start[i].dancers }
  claim not game.is_solved()
}
