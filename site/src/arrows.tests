import ./game { Game }
import ./samples { row_of_three }

// The free ring's radius is 268, so it touches its partner from 376 to 396 away from (0, 400).
test "the magnet helps a whole step, but not a fine one" {
  var game = Game(row_of_three())
  game.place(2, Point { x: 450, y: 400 })
  expect 376 <= step(game.layout(), 2, :left, false).x <= 396
  game.place(2, Point { x: 410, y: 400 })
  expect step(game.layout(), 2, :left, true) == Point { x: 406, y: 400 }
}

test "a whole step along a wall takes a ring out of the houses, and a fine one goes straight" {
  var game = Game(row_of_three())
  game.place(2, Point { x: 600, y: -300 })
  expect step(game.layout(), 2, :up, false) == Point { x: 532, y: -340 }
  expect step(game.layout(), 2, :up, true) == Point { x: 600, y: -304 }
}
