import ./game { Game }
import ./troupe { Troupe }

// Plays the maker's solution by the moves that a player has.
fn play_solution(edit game: Game) {
  solution = copy game.puzzle.solution
  for to, wanted in solution {
    while game.rings[to].dancers < wanted.dancers {
      from = List
        .filled_by(solution.size, i => i)
        .first_where(i => game.rings[i].dancers > solution[i].dancers)
      game.send_dancer(from else panic("no ring has a dancer to spare"), to)
    }

    game.place(to, wanted.center)
  }
}

fn check_dance(number: DanceNumber) {
  recipe = recipe_for(number)
  made = puzzle(number)
  closing = if recipe.is_garland { 1 } else { 0 }
  expect made.start.size == recipe.chain + closing + 2 * recipe.lobes + recipe.leaves
  expect made.plan.partners.size == made.start.size - 1 + closing + recipe.lobes
  expect made.roles.count(role => role.has_maypole) == recipe.maypoles
  expect made.plan.obstacles.size == 1 + recipe.props

  // Dragging alone can't solve it.
  expect made.plan.partners.any(pair => {
    made.roles[pair.first].has_maypole
      and made.roles[pair.second].has_maypole
      and made.start[pair.first].circle().contact(made.start[pair.second].circle()) != :touching
  })

  var game = Game(made)
  play_solution(edit game)
  expect game.is_solved()
  expect game.dancers_moved == made.par() and made.par() == recipe.strays
}

test "each named dance follows its recipe, needs a transfer, and can be played in par" {
  for number in 1..=named_dances { check_dance(number) }
}

test "so does an encore" (number: DanceNumber) { check_dance(number) }

expect puzzle(500) == puzzle(500) and puzzle(500) != puzzle(508)

test "the maker finds a puzzle for every number" {
  set_time_limit(5m)
  for number in 1..=last_number { expect puzzle(number).start.size <= Troupe.all.size }
}

expect next(12) == 13 and next(last_number) == 1
