import ./game { Game }
import ./geometry { Coordinate }
import ./samples { row_of_three, tight_squeeze }

// The free ring's radius is 268, so it touches its partner from 376 to 396 away from (0, 400).
test "a ring that's nearly touching is drawn in, from either side" {
  for x in [350, 370, 400, 422] {
    settled = settle(Game(row_of_three()).layout(), 2, x, 400)
    expect 376 <= settled.x <= 396 and (settled.y - 400).abs() <= 3
  }
}

test "a ring in the open stays where it's held, short of the walls" {
  game = Game(row_of_three())
  expect settle(game.layout(), 2, 401, -333) == Point { x: 401, y: -333 }
  expect settle(game.layout(), 2, 5000, -5000) == Point { x: 532, y: -532 }
}

test "the magnet never pulls far, and never makes things worse" (x: Coordinate, y: Coordinate) {
  var game = Game(row_of_three())
  held = Point { x: x.clamp(-532, 532), y: y.clamp(-532, 532) }
  settled = settle(game.layout(), 2, x, y)
  expect settled.squared_distance(held) <= 900

  game.place(2, held)
  faults_as_held = game.puzzle.plan.faults_of(game.rings, 2).size
  game.place(2, settled)
  expect game.puzzle.plan.faults_of(game.rings, 2).size <= faults_as_held
}

test "a place that fits to the centimeter is found from anywhere within the pull" (x: u8, y: u8) {
  var game = Game(tight_squeeze().puzzle)
  game.send_dancer(2, 0)
  held = Point { x: Int(x) % 81 - 40, y: 460 + Int(y) % 81 }
  settled = settle(Layout { ..game.layout(), goal: game.puzzle.solution }, 2, held.x, held.y)
  place = Point { x: 0, y: 500 }
  expect (settled == place) == (held.squared_distance(place) <= 900)
}

test "the goal doesn't draw a ring away from another place that fits" {
  var game = Game(row_of_three())
  game.send_dancer(2, 0)
  game.send_dancer(2, 1)
  with_goal = Layout { ..game.layout(), goal: game.puzzle.solution }
  expect settle(with_goal, 2, 365, 420) == Point { x: 365, y: 420 }
}
