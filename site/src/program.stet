// The festival's program: twelve dances that grow harder, and then encores, known by their numbers.
import ./maker { Recipe }
import ./puzzle { Puzzle }

pub const last_number = 9999

pub type DanceNumber = Int where 1 <= it <= last_number

// The seeds were picked by eye, for a clear start and a handsome solution.
table Named | title: Str | seed: Int | chain: Int | is_garland: Bool | lobes: Int | leaves: Int
    | maypoles: Int | landmarks: Int | misplaced: Int {
  first    | "First Steps"      | 8   | 3 | false | 0 | 0 | 2 | 4 | 2
  second   | "The Go-Between"   | 129 | 4 | false | 0 | 0 | 3 | 4 | 3
  third    | "Four-Leaf Clover" | 149 | 2 | false | 1 | 0 | 2 | 5 | 4
  fourth   | "The Garland"      | 118 | 5 | true  | 0 | 0 | 3 | 4 | 4
  fifth    | "Maypole Row"      | 39  | 6 | false | 0 | 0 | 5 | 5 | 6
  sixth    | "The Kite"         | 111 | 4 | false | 1 | 0 | 3 | 6 | 6
  seventh  | "Market Day"       | 54  | 5 | true  | 0 | 1 | 4 | 7 | 7
  eighth   | "Eightsome Reel"   | 128 | 7 | true  | 0 | 0 | 4 | 6 | 8
  ninth    | "The Butterfly"    | 62  | 4 | false | 2 | 0 | 5 | 6 | 8
  tenth    | "The Signet"       | 81  | 5 | true  | 1 | 0 | 5 | 6 | 9
  eleventh | "Clockwork"        | 7   | 5 | false | 2 | 0 | 6 | 6 | 10
  twelfth  | "Midsummer"        | 126 | 5 | true  | 2 | 0 | 6 | 6 | 12
}

pub const named_dances: Int = Named.all.size

// Encores take their recipes in turn from this many of the last dances.
const encore_recipes = 8

fn recipe_for(number: DanceNumber) -> Recipe {
  index = if number <= named_dances {
    number - 1
  } else {
    named_dances - 1 - number % encore_recipes
  }

  row = Named.all[index]
  Recipe {
    chain: row.chain,
    is_garland: row.is_garland,
    lobes: row.lobes,
    leaves: row.leaves,
    maypoles: row.maypoles,
    landmarks: row.landmarks,
    misplaced: row.misplaced,
  }
}

pub fn title(number: DanceNumber) -> Text {
  if number <= named_dances { Named.all[number - 1].title } else { "Encore" }
}

pub fn puzzle(number: DanceNumber) -> Puzzle {
  seed = if number <= named_dances { Named.all[number - 1].seed } else { number }
  maker.make(recipe_for(number), seed)
}

pub fn next(number: DanceNumber) -> DanceNumber { number % last_number + 1 }

// Where a dance stands in the program, to go above its title.
pub fn billing(number: DanceNumber) -> Text {
  if number <= named_dances { "Dance {number} of {named_dances}" } else { "Dance {number}" }
}
