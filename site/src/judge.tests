import ./geometry { Coordinate, Point }

const plan = Plan { partners: [Pair { first: 0, second: 1 }], landmarks: [tower] }

// A ring of four has a radius of 108.
fn four_at(x: Coordinate, y: Coordinate) -> Ring { Ring { center: Point { x, y }, dancers: 4 } }

test "partners have to touch, within the tolerance" {
  first = four_at(0, 400)
  expect plan.is_met_by([first, four_at(216, 400)])
  expect plan.is_met_by([first, four_at(236, 400)])
  expect plan.faults_of([first, four_at(237, 400)], 0) == [:out_of_reach(0, 1)]
  expect plan.faults_of([first, four_at(215, 400)], 1) == [:collision(1, 0)]
}

test "rings that aren't partners have to keep more than the tolerance apart" {
  pair = [four_at(0, 400), four_at(226, 400)]
  expect plan.faults_of([pair[0], pair[1], four_at(-236, 400)], 2) == [:strangers_touch(2, 0)]
  expect plan.is_met_by([pair[0], pair[1], four_at(-237, 400)])
}

test "a ring may graze the tower or a wall, but not cross it" {
  expect plan.is_met_by([four_at(0, 258), four_at(0, 484)])
  expect plan.faults_of([four_at(0, 257), four_at(0, 484)], 0) == [:blocked(0, tower)]
  expect plan.is_met_by([four_at(0, 466), four_at(0, 692)])
  expect plan.faults_of([four_at(0, 466), four_at(0, 693)], 1) == [:through_wall(1)]
}
