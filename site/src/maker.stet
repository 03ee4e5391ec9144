// Makes a puzzle by sketching its solution, and then scrambling that.
import random { Rng }
import ./geometry { Circle, Point, half_side }
import ./indexes { indexes }
import ./judge { LandmarkKind, Pair, Plan }
import ./puzzle { Puzzle, Role }
import ./ring { Ring, fewest_dancers, most_dancers }
import ./sketch { Sketch }

pub data Recipe {
  chain: Int,                // Rings in a row around the tower.
  is_garland: Bool = false,  // One more ring joins the chain's two ends.
  lobes: Int = 0,            // Further pairs of rings, which each make a loop of four.
  leaves: Int = 0,           // Further rings with one partner.
  maypoles: Int,
  landmarks: Int,  // Trees, wells and stalls.
  misplaced: Int,  // Dancers who start in the wrong ring.
}

const landmark_kinds: List<LandmarkKind> = [:tree, :well, :tree, :stall]

// The same recipe and seed always give the same puzzle. Many attempts run out of room, but they're
// cheap, so only a recipe that can't fit the square uses them all up.
pub fn make(recipe: Recipe, seed: Int) -> Puzzle {
  var rng = random.new(seed)
  for _ in 0..10_000 {
    if attempt(recipe, edit rng) is some(puzzle) { return puzzle }
  }

  panic("the recipe doesn't fit the square")
}

fn attempt(recipe: Recipe, edit rng: Rng) -> Puzzle? {
  solved = try sketch_solution(recipe, edit rng)
  anchor = try rng.choice(solved.plan.partners)
  roles = cast_roles(solved, anchor, recipe.maypoles, edit rng)
  starts = List.filled_by(8, _ => scramble(solved, roles, anchor, recipe.misplaced, edit rng))
  start = try starts.filter_map(start => start).min_by(start => clutter(solved.plan, start))
  Puzzle.of(solved.plan, roles, start, solved.rings)
}

fn scramble(
  solved: Sketch,
  roles: [Role],
  anchor: Pair,
  misplaced: Int,
  edit rng: Rng,
) -> List<Ring>? {
  var start = try mix_dancers(solved.rings, misplaced, edit rng)

  // The anchor's two rings can't be dragged, so if they start out wrong, dancers have to move.
  if start[anchor.first].circle().contact(start[anchor.second].circle()) == :touching {
    return none
  }

  scatter(edit start, roles, solved.plan, edit rng)
  start
}

// A start is easier to read the fewer things its rings have run into.
fn clutter(plan: Plan, rings: [Ring]) -> Int {
  List
    .filled_by(rings.size, i => plan.faults_of(rings, i).count(fault => fault.is_crowding()))
    .sum()
}

fn sketch_solution(recipe: Recipe, edit rng: Rng) -> Sketch? {
  var solved = Sketch {}
  if not solved.add_chain(edit rng, recipe.chain) { return none }
  if recipe.is_garland and not solved.add_bridge(edit rng, 0, recipe.chain - 1) { return none }
  for _ in 0..recipe.lobes {
    if not persist(() => solved.add_lobe(edit rng)) { return none }
  }

  for _ in 0..recipe.leaves {
    if not persist(() => solved.add_leaf(edit rng, solved.random_ring(edit rng))) { return none }
  }

  for i in 0..recipe.landmarks {
    if not persist(() => solved.add_landmark(edit rng, landmark_kinds[i % landmark_kinds.size])) {
      return none
    }
  }

  solved
}

fn persist(step: fn() -> Bool) -> Bool {
  for _ in 0..60 {
    if step() { return true }
  }

  false
}

// Both of the anchor's rings get a maypole, and the other maypoles go anywhere.
fn cast_roles(solved: Sketch, anchor: Pair, maypoles: Int, edit rng: Rng) -> List<Role> {
  var tied = Set.of([anchor.first, anchor.second])
  while tied.size < maypoles { tied.add(solved.random_ring(edit rng)) }
  List.filled_by(solved.rings.size, i => Role { spin: solved.spins[i], has_maypole: tied.has(i) })
}

// No ring both gives and takes, so it takes exactly `misplaced` moves to put the dancers back.
fn mix_dancers(solution: [Ring], misplaced: Int, edit rng: Rng) -> List<Ring>? {
  var rings: List<Ring> = solution
  all_rings = indexes(rings.size)
  for _ in 0..misplaced {
    giver = try rng.choice(
      all_rings.filter(i => fewest_dancers < rings[i].dancers <= solution[i].dancers)
    )
    taker = try rng.choice(
      all_rings.filter(i => i != giver and solution[i].dancers <= rings[i].dancers < most_dancers)
    )
    rings[giver].dancers -= 1
    rings[taker].dancers += 1
  }

  rings
}

// Puts each free ring in the emptiest of some random spots.
fn scatter(edit rings: List<Ring>, roles: [Role], plan: Plan, edit rng: Rng) {
  var taken = plan.landmarks.map(landmark => landmark.circle)
  for i, role in roles {
    if role.has_maypole { taken.push(rings[i].circle()) }
  }

  for i, role in roles {
    if role.has_maypole { continue }
    limit = half_side - rings[i].circle().radius - 20
    spots = List.filled_by(150, _ => Ring { ..rings[i], center: random_point(limit, edit rng) })
    rings[i] = emptiest(spots, taken)
    taken.push(rings[i].circle())
  }
}

// The first spot with 60 cm around it, or else the first with the most. Listing the encores makes
// hundreds of puzzles, so a spot is given up at the first thing that's too close.
fn emptiest(spots: [Ring], taken: [Circle]) -> Ring {
  var best = spots[0], most_room = room_around(spots[0], taken)
  for spot in spots {
    if most_room >= 60 { break }
    if taken.all(circle => spot.circle().gap(circle) > most_room) {
      (best, most_room) = (spot, room_around(spot, taken))
    }
  }

  best
}

fn room_around(ring: Ring, taken: [Circle]) -> Int {
  taken.map(circle => ring.circle().gap(circle)).min() else panic("the tower is always there")
}

fn random_point(limit: Int, edit rng: Rng) -> Point {
  Point { x: rng.below(2 * limit) - limit, y: rng.below(2 * limit) - limit }
}
