import ./game { Game }
import ./geometry { Coordinate }
import ./samples { row_of_three }

// The free ring's radius is 268, so it touches its partner from 376 to 396 away from (0, 400).
test "a ring that's nearly touching is drawn in, from either side" {
  for x in [350, 370, 400, 422] {
    settled = settle(Game(row_of_three()).layout(), 2, x, 400)
    expect 376 <= settled.x <= 396 and (settled.y - 400).abs() <= 3
  }
}

test "a ring in the open stays where it's held, short of the walls" {
  game = Game(row_of_three())
  expect settle(game.layout(), 2, 401, -333) == Point { x: 401, y: -333 }
  expect settle(game.layout(), 2, 5000, -5000) == Point { x: 532, y: -532 }
}

test "the magnet never pulls far, and never makes things worse" (x: Coordinate, y: Coordinate) {
  var game = Game(row_of_three())
  held = Point { x: x.clamp(-532, 532), y: y.clamp(-532, 532) }
  settled = settle(game.layout(), 2, x, y)
  expect settled.squared_distance(held) <= 900

  game.place(2, held)
  faults_as_held = game.puzzle.plan.faults_of(game.rings, 2).size
  game.place(2, settled)
  expect game.puzzle.plan.faults_of(game.rings, 2).size <= faults_as_held
}
