import ./geometry { Point }
import ./program
import ./ring { Count, Ring }

// The first dance as it starts, but with these counts. It's none unless they come to 28.
fn first_dance_with(counts: [Count]) -> Game? {
  puzzle = program.puzzle(1)
  Game.resume(puzzle, List.filled_by(3, i => Ring { ..puzzle.start[i], dancers: counts[i] }), 0)
}

fn can_be_won_by_dragging_broom(take game: Game) -> Bool {
  for x in -800..=800 by 4 {
    for y in -800..=800 by 4 {
      game.place(2, Point { x, y })
      if game.is_solved() { return true }
    }
  }

  false
}

test "the lesson says to drag Broom exactly when that's enough to win" {
  set_time_limit(2m)
  for poppy in 4..=12 {
    for lupin in 4..=12 {
      for broom in 4..=12 {
        game = first_dance_with([poppy, lupin, broom]) else continue
        expect lesson(game).contains("drag Broom") == can_be_won_by_dragging_broom(game)
      }
    }
  }
}
