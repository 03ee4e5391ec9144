import codec
import sha256 { Sha256 }
import ./game { Game }
import ./indexes { indexes }
import ./ring { Ring }
import ./troupe { Troupe }

// Plays the maker's solution by the moves that a player has.
fn play_solution(edit game: Game) {
  solution = copy game.puzzle.solution
  for to, wanted in solution {
    while game.rings[to].dancers < wanted.dancers {
      from = indexes(solution.size).first_where(i => game.rings[i].dancers > solution[i].dancers)
      game.send_dancer(from else panic("no ring has a dancer to spare"), to)
    }

    game.place(to, wanted.center)
  }
}

fn check_dance(number: DanceNumber) {
  recipe = recipe_for(number)
  made = puzzle(number)
  closing = if recipe.is_garland { 1 } else { 0 }
  expect made.start.size == recipe.chain + closing + 2 * recipe.lobes + recipe.leaves
  expect made.plan.partners.size == made.start.size - 1 + closing + recipe.lobes
  expect made.start.size <= Troupe.all.size
  expect made.roles.count(role => role.has_maypole) == recipe.maypoles
  expect made.plan.landmarks.size == 1 + recipe.landmarks

  // Dragging alone can't solve it.
  expect made.plan.partners.any(pair => {
    made.roles[pair.first].has_maypole
      and made.roles[pair.second].has_maypole
      and made.start[pair.first].circle().contact(made.start[pair.second].circle()) != :touching
  })

  var game = Game(made)
  play_solution(edit game)
  expect game.is_solved()
  expect game.dancers_moved == made.par() and made.par() == recipe.misplaced
}

expect puzzle(500) == puzzle(500) and puzzle(500) != puzzle(508)

test "the maker finds a puzzle for every number, which follows its recipe and can be played in par" {
  set_time_limit(5m)
  for number in 1..=last_number { check_dance(number) }
}

expect next(12) == 13 and next(last_number) == 1

// All that a link or a saved attempt relies on. Par and the hints come from the solution.
fn written_out(made: Puzzle) -> Text {
  var lines = List<Text>()
  for i, role in made.roles {
    kind = if role.has_maypole { "tied" } else { "free" }
    lines.push("{kind} {role.spin.name} {written(made.start[i])} -> {written(made.solution[i])}")
  }

  lines.push(made.plan.partners.map(pair => "{pair.first}&{pair.second}").join(" "))
  for landmark in made.plan.landmarks {
    circle = landmark.circle
    lines.push("{landmark.kind.name} {circle.radius} at {circle.center.x},{circle.center.y}")
  }

  lines.join("\n")
}

fn written(ring: Ring) -> Text { "{ring.dancers} at {ring.center.x},{ring.center.y}" }

fn fingerprint(first: DanceNumber, last: DanceNumber) -> Text {
  var hash = Sha256()
  for number in first..=last { hash.add("dance {number}\n{written_out(puzzle(number))}\n") }
  codec.hex(hash.digest()[..8])
}

// People hold links to these squares, and saved attempts at them. If one of the next three tests
// fails, mend the maker, and leave the figures alone. New squares need new numbers.
test "encore 517 is the square that was published" {
  expect written_out(puzzle(517)) == """
    tied clockwise 12 at 85,-339 -> 7 at 85,-339
    free counterclockwise 9 at -87,461 -> 10 at 407,-91
    tied clockwise 7 at 284,254 -> 5 at 284,254
    free counterclockwise 7 at 505,-580 -> 9 at -33,393
    tied clockwise 6 at -357,148 -> 8 at -357,148
    tied counterclockwise 8 at -291,-253 -> 9 at -291,-253
    free clockwise 5 at -637,-135 -> 6 at -385,-607
    0&1 1&2 2&3 3&4 0&5 4&5 5&6
    tower 150 at 0,0
    tree 82 at -472,417
    well 75 at -621,-547
    tree 88 at 630,-344
    stall 70 at 500,213
    tree 117 at -90,-614
    well 61 at 299,466
    tree 85 at 457,437
    """
}

test "every named dance is the square that was published" {
  expect fingerprint(1, 12) == "58164e817b9df647"
}

test "every encore is the square that was published" {
  set_time_limit(5m)
  expect fingerprint(13, 99) == "b8ea5303fa84b693"
  expect fingerprint(100, 999) == "3f1aa74c9406e36c"
  expect fingerprint(1000, 9999) == "f26efbbefa95a3cd"
}

test "encore 39 is dance 5, and no other two numbers share a solution" {
  set_time_limit(5m)
  var first_with = Map<List<Ring>, Int>(), repeats = List<(Int, Int)>()
  for number in 1..=last_number {
    first = first_with.get_or_insert(puzzle(number).solution, number)
    if first != number { repeats.push((first, number)) }
  }

  expect repeats == [(5, 39)] and puzzle(39) == puzzle(5)
}
