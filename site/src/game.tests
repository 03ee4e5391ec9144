import ./ring { Refusal }
import ./samples { ring_at, row_of_three }

test "a game is solved by resizing the rings and placing the free one" {
  var game = Game(row_of_three())
  game.send_dancer(2, 0)
  game.send_dancer(2, 1)
  expect not game.is_solved()
  game.place(2, Point { x: 366, y: 400 })
  expect game.is_solved() and game.dancers_moved == 2
}

test "a solution other than the maker's counts too" {
  var game = Game(row_of_three())
  game.send_dancer(2, 0)
  game.send_dancer(2, 0)
  game.place(2, Point { x: 340, y: 450 })
  expect game.is_solved()
}

test "a dancer can't leave a ring of four, or join their own ring" {
  var game = Game(row_of_three())
  expect game.send_dancer(0, 1) fails Refusal.too_few_left
  expect game.send_dancer(2, 2) fails Refusal.same_ring
}

test "a saved game can't bring a dancer or a ring of its own" {
  extra_dancer = [ring_at(-266, 400, 5), ring_at(0, 400, 4), ring_at(0, 0, 12)]
  missing_ring = [ring_at(-266, 400, 10), ring_at(0, 400, 10)]
  expect Game.resume(row_of_three(), extra_dancer, 0) is none
  expect Game.resume(row_of_three(), missing_ring, 0) is none
}
