import ./judge { Pair }
import ./samples { ring_at, row_of_three }

expect row_of_three().par() == 2

test "a triangle of touching rings is refused, whichever way they turn" (spins: [Spin; 3]) {
  partners: List<Pair> = [
    Pair { first: 0, second: 1 },
    Pair { first: 1, second: 2 },
    Pair { first: 2, second: 0 },
  ]
  plan = Plan { partners, landmarks: [] }
  triangle = [ring_at(-123, 0, 4), ring_at(123, 0, 5), ring_at(-22, 224, 5)]
  start = [ring_at(-123, 0, 4), ring_at(123, 0, 4), ring_at(0, 500, 6)]
  roles = List.filled_by(3, i => Role { spin: spins[i], has_maypole: i < 2 })

  // The odd cycle is all that's wrong with it.
  expect plan.is_met_by(triangle) and is_rearrangement(roles, start, triangle)
  expect must_be_resized(roles, start, partners[0])
  expect Puzzle.of(plan, roles, start, triangle) is none
}

test "a solution can't add a dancer or move a maypole" {
  valid = row_of_three()
  extra_dancer = [ring_at(-266, 400, 5), ring_at(0, 400, 5), ring_at(386, 400, 11)]
  moved_maypole = [ring_at(-260, 400, 5), ring_at(0, 400, 5), ring_at(366, 400, 10)]
  for solution in [extra_dancer, moved_maypole] {
    expect valid.plan.is_met_by(solution)
    expect Puzzle.of(valid.plan, valid.roles, valid.start, solution) is none
  }
}

test "a puzzle doesn't start out solved" {
  valid = row_of_three()
  expect Puzzle.of(valid.plan, valid.roles, valid.solution, valid.solution) is none
}

test "a puzzle that dragging alone would solve is refused" {
  valid = row_of_three()
  one_drag_away = [ring_at(-266, 400, 5), ring_at(0, 400, 5), ring_at(500, -500, 10)]
  expect Puzzle.of(valid.plan, valid.roles, one_drag_away, valid.solution) is none

  // With either maypole gone, that ring could be dragged up to its partner.
  for freed in [0, 1] {
    var roles = copy valid.roles
    roles[freed].has_maypole = false
    expect Puzzle.of(valid.plan, roles, valid.start, valid.solution) is none
  }
}
