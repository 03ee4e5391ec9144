import random
import ./judge { Pair }

fn plan_of(pairs: [(Size, Size)]) -> Plan {
  Plan { partners: pairs.map(((first, second)) => Pair { first, second }), landmarks: [] }
}

expect unlinked(plan_of([]), 0).is_empty() and odd_loop(plan_of([]), 0) is none
expect unlinked(plan_of([(0, 1)]), 3) == [2]
expect unlinked(plan_of([(1, 2), (2, 3)]), 4) == [0]

// A triangle on a stalk, and then one that's apart from the first ring.
expect odd_loop(plan_of([(0, 1), (1, 2), (1, 3), (2, 3)]), 4) == [1, 2, 3]
expect odd_loop(plan_of([(1, 2), (1, 3), (2, 3)]), 4) == [1, 2, 3]

fn random_plan(seed: u32) -> (Plan, Size) {
  var rng = random.new(Int(seed))
  rings = 1 + rng.below(10)
  density = 3.5 * rng.float() / F64(rings)
  var pairs = List<(Size, Size)>()
  for second in 0..rings {
    for first in 0..second {
      if rng.chance(density) { pairs.push((first, second)) }
    }
  }

  (plan_of(pairs), rings)
}

// The slow model tries every way to put the rings on two sides, each given by a number's bits.
fn pairs_split_by(sides: Int, plan: Plan) -> Int {
  plan.partners.count(pair => (sides >> pair.first) & 1 != (sides >> pair.second) & 1)
}

test "some are unlinked exactly when the rings can be split without parting partners" (seed: u32) {
  (plan, rings) = random_plan(seed)
  is_whole = (1 << rings).all_below(
    sides => sides == 0 or sides == (1 << rings) - 1 or pairs_split_by(sides, plan) > 0
  )
  found = unlinked(plan, rings)
  expect found.is_empty() == is_whole and found.size < rings
  expect pairs_split_by(found.sum(ring => 1 << ring), plan) == 0
}

test "an odd cycle is named exactly when no choice of spins would do" (seed: u32) {
  (plan, rings) = random_plan(seed)
  would_jam = (1 << rings).all_below(sides => pairs_split_by(sides, plan) < plan.partners.size)
  expect (odd_loop(plan, rings) is not none) == would_jam
  if odd_loop(plan, rings) is some(found) {
    expect found.size % 2 == 1 and Set.of(found).size == found.size
    for i, ring in found { expect plan.are_partners(ring, found[(i + 1) % found.size]) }
  } else if unlinked(plan, rings).is_empty() {
    turns = spins(plan, rings)
    expect plan.partners.all(pair => turns[pair.first] != turns[pair.second])
  }
}
