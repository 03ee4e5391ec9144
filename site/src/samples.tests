// A small puzzle and some squares, worked out by hand, for the tests of several modules.
import ./game { Game }
import ./geometry { Circle, Coordinate, Point }
import ./homemade { Homemade, Title }
import ./judge { Landmark, LandmarkKind, Pair, Plan }
import ./program { DanceNumber }
import ./puzzle { Puzzle, Role }
import ./ring { Count, Ring, transfer }
import ./square { SmallLandmark, Square, Station }

pub fn ring_at(x: Coordinate, y: Coordinate, dancers: Count) -> Ring {
  Ring { center: Point { x, y }, dancers }
}

// Two maypole rings that need ten dancers between them, and a free ring that has to meet the
// second.
pub fn row_of_three() -> Puzzle {
  tower = Landmark { kind: :tower, circle: Circle { center: Point {}, radius: 150 } }
  partners: List<Pair> = [Pair { first: 0, second: 1 }, Pair { first: 1, second: 2 }]
  roles = [
    Role { spin: :clockwise, has_maypole: true },
    Role { spin: :counterclockwise, has_maypole: true },
    Role { spin: :clockwise },
  ]
  start = [ring_at(-266, 400, 4), ring_at(0, 400, 4), ring_at(500, -500, 12)]
  solution = [ring_at(-266, 400, 5), ring_at(0, 400, 5), ring_at(366, 400, 10)]
  Puzzle.of(Plan { partners, landmarks: [tower] }, roles, start, solution) else panic("it's valid")
}

pub fn landmark_at(kind: LandmarkKind, x: Coordinate, y: Coordinate) -> SmallLandmark {
  Landmark {
    kind,
    circle: Circle { center: Point { x, y }, radius: if kind == :tree { 100 } else { 70 } },
  }
}

pub const garland_places: List<(Int, Int)> = [
  (346, 0), (173, 300), (-173, 300), (-346, 0), (-173, -300), (173, -300),
]

pub const loop_places: List<(Int, Int)> = [
  (0, -396), (377, -122), (233, 320), (-233, 320), (-377, -122),
]

pub fn garland() -> Square { square_of(garland_places, 7) }
pub fn five_in_a_loop() -> Square { square_of(loop_places, 10) }

fn square_of(places: [(Int, Int)], dancers: Count) -> Square {
  square_with(places.map(((x, y)) => ring_at(x, y, dancers)))
}

// Poppy and Lupin have maypoles.
pub fn square_with(rings: [Ring]) -> Square {
  Square {
    stations: List.filled_by(rings.size, i => Station { ring: rings[i], has_maypole: i < 2 }),
  }
}

// The garland, after two of Poppy's dancers have gone to Iris.
pub fn six_for_june(title: Title = "Six for June") -> Homemade {
  var start = garland().rings()
  for _ in 0..2 { transfer(edit start, 0, 3) }
  Homemade.of(title, garland(), start) else panic("it's valid")
}

// Broom has to stand at (0, 500) exactly, where it's just 20 cm from both Lupin and Iris.
pub fn tight_squeeze() -> Homemade {
  solution = [
    ring_at(-502, 500, 6), ring_at(-236, 500, 4), ring_at(0, 500, 4), ring_at(236, 500, 4),
  ]
  start = [ring_at(-502, 500, 5), solution[1], ring_at(401, -333, 5), solution[3]]
  stations = List.filled_by(4, i => Station { ring: solution[i], has_maypole: i != 2 })
  Homemade.of("Tight", Square { stations }, start) else panic("it's valid")
}

// A numbered dance, as the maker solved it.
pub fn solved(number: DanceNumber) -> Game {
  puzzle = program.puzzle(number)
  Game.resume(puzzle, puzzle.solution, 0) else panic("it's the solution")
}
