import ./samples { row_of_three }

test "hints show the wrong rings first, and run out" {
  var game = Game(row_of_three())
  game.send_dancer(2, 0)
  expect next_hint(game, []) == 1
  expect next_hint(game, [1]) == 2
  expect next_hint(game, [1, 2]) == 0
  expect next_hint(game, [1, 2, 0]) is none
}

fn solved_in(moves: Size) -> Game {
  Game.resume(row_of_three(), row_of_three().solution, moves) else panic("it's the solution")
}

// Par is 2.
expect stars(Game(row_of_three()), 0) == 0
expect stars(solved_in(2), 0) == 3 and stars(solved_in(3), 0) == 2
expect stars(solved_in(2), 1) == 2 and stars(solved_in(3), 1) == 1
