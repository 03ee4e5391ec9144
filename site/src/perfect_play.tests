import ./samples { row_of_three, six_for_june, tight_squeeze }

test "perfect play ends on the solution" {
  for (puzzle, par) in [
    (row_of_three(), 2),
    (six_for_june().puzzle, 2),
    (tight_squeeze().puzzle, 1),
  ] {
    won = win_in_par(puzzle)
    expect won.rings == puzzle.solution and won.dancers_moved == par
  }
}
