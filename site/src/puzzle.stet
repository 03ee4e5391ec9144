// A dance to play. The claims on its type hold for every puzzle, however it was made.
import ./judge { Pair, Plan }
import ./ring { Ring, dancers_between, dancers_to_move, headcount }

pub type Spin = clockwise | counterclockwise

pub table Spin.opposite(self) -> Spin {
  :clockwise        => :counterclockwise
  :counterclockwise => :clockwise
}

// A ring with a maypole can change its size, but not its place.
pub data Role { spin: Spin, has_maypole: Bool = false }

// The three lists have an entry for each ring.
pub type Puzzle {
  pub readonly plan: Plan,
  pub readonly roles: List<Role>,
  pub readonly start: List<Ring>,
  pub readonly solution: List<Ring>,
}
  claim @start.size == @roles.size and @solution.size == @roles.size
  // Partners turn against each other.
  claim every pair in @plan.partners {
    pair.first < @roles.size
      and pair.second < @roles.size
      and @roles[pair.first].spin != @roles[pair.second].spin
  }
  // There's a solution, which uses the same dancers and leaves the maypoles where they are.
  claim judge.fits(@plan, @solution)
  claim headcount(@solution) == headcount(@start)
  claim every i in 0..@roles.size {
    if @roles[i].has_maypole { @solution[i].center == @start[i].center }
  }
  claim not judge.fits(@plan, @start)
  // Two partners who can't be dragged start out wrong, which is what makes the counts matter.
  claim any pair in @plan.partners {
    @roles[pair.first].has_maypole
      and @roles[pair.second].has_maypole
      and @start[pair.first].circle().contact(@start[pair.second].circle()) != :touching
  }

// The only way to get a puzzle. It's none if the parts would break a claim above.
pub fn Puzzle.of(plan: Plan, roles: [Role], start: [Ring], solution: [Ring]) -> Puzzle? {
  if start.size != roles.size or solution.size != roles.size { return none }
  if not plan.partners.all(pair => turn_against(roles, pair.first, pair.second)) { return none }
  if not plan.partners.any(pair => must_be_resized(roles, start, pair)) { return none }
  if not plan.is_met_by(solution) or plan.is_met_by(start) { return none }
  if not is_rearrangement(roles, start, solution) { return none }
  Puzzle { plan, roles, start, solution }
}

fn turn_against(roles: [Role], a: Size, b: Size) -> Bool {
  a < roles.size and b < roles.size and roles[a].spin != roles[b].spin
}

fn must_be_resized(roles: [Role], rings: [Ring], pair: Pair) -> Bool {
  roles[pair.first].has_maypole
    and roles[pair.second].has_maypole
    and rings[pair.first].circle().contact(rings[pair.second].circle()) != :touching
}

// Whether `after` has the rings, the dancers and the maypoles of `before`.
pub fn is_rearrangement(roles: [Role], before: [Ring], after: [Ring]) -> Bool {
  require before.size == roles.size

  after.size == before.size
    and headcount(after) == headcount(before)
    and roles.size.all_below(i => not roles[i].has_maypole or after[i].center == before[i].center)
}

// How many dancers change rings on the way to the maker's solution. Another may take fewer.
pub fn Puzzle.par(self) -> Int {
  claim result == dancers_between(@start, @solution)

  dancers_to_move(@start, @solution)
}

// Each step of the walk goes from a ring to one of its partners.
spec fn is_walk(puzzle: Puzzle, walk: [Size]) -> Bool {
  walk.size > 0
    and (every ring in walk { ring < puzzle.roles.size })
    and every i in 1..walk.size { puzzle.plan.are_partners(walk[i - 1], walk[i]) }
}

// A walk from partner to partner that comes back to its start has an even number of steps.
pub proof fn no_odd_cycle(puzzle: Puzzle, walk: [Size]) {
  require is_walk(puzzle, walk) and walk[0] == walk[walk.size - 1]
  claim (walk.size - 1) % 2 == 0

  spins_alternate(puzzle, walk, walk.size - 1)
}

proof fn spins_alternate(puzzle: Puzzle, walk: [Size], steps: Size) {
  require is_walk(puzzle, walk) and steps < walk.size
  claim (puzzle.roles[walk[steps]].spin == puzzle.roles[walk[0]].spin) == (steps % 2 == 0)

  if steps > 0 { spins_alternate(puzzle, walk, steps - 1) }
}

// A finished square can't jam: any two rings that touch, asked to or not, turn opposite ways.
pub proof fn nothing_jams(puzzle: Puzzle, rings: [Ring], a: Size, b: Size) {
  require rings.size == puzzle.roles.size and judge.fits(puzzle.plan, rings)
  require a < rings.size and b < rings.size and a != b
  claim rings[a].circle().contact(rings[b].circle()) != :overlapping
  claim if rings[a].circle().contact(rings[b].circle()) == :touching {
    puzzle.roles[a].spin != puzzle.roles[b].spin
  }
}
