import ./judge { Pair }
import ./samples { ring_at, row_of_three }

expect row_of_three().par() == 2

test "a triangle of touching rings is refused, whichever way they turn" (spins: [Spin; 3]) {
  partners: List<Pair> = [
    Pair { first: 0, second: 1 },
    Pair { first: 1, second: 2 },
    Pair { first: 2, second: 0 },
  ]
  plan = Plan { partners, obstacles: [] }
  triangle = [ring_at(-113, 0, 4), ring_at(113, 0, 4), ring_at(0, 196, 4)]
  start = [ring_at(-400, 0, 4), ring_at(400, 0, 4), ring_at(0, 400, 4)]
  expect plan.is_met_by(triangle)
  expect Puzzle.of(plan, spins.map(spin => Role { spin }), start, triangle) is none
}

test "a solution can't add a dancer or move a maypole" {
  valid = row_of_three()
  extra_dancer = [ring_at(-266, 400, 5), ring_at(0, 400, 5), ring_at(386, 400, 11)]
  moved_maypole = [ring_at(-260, 400, 5), ring_at(0, 400, 5), ring_at(366, 400, 10)]
  for solution in [extra_dancer, moved_maypole] {
    expect valid.plan.is_met_by(solution)
    expect Puzzle.of(valid.plan, valid.roles, valid.start, solution) is none
  }
}

test "a puzzle doesn't start out solved" {
  valid = row_of_three()
  expect Puzzle.of(valid.plan, valid.roles, valid.solution, valid.solution) is none
}
