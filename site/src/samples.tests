// A small puzzle, worked out by hand, for the tests of several modules.
import ./geometry { Circle, Coordinate, Point }
import ./judge { Obstacle, Pair, Plan }
import ./puzzle { Puzzle, Role }
import ./ring { Count, Ring }

pub fn ring_at(x: Coordinate, y: Coordinate, dancers: Count) -> Ring {
  Ring { center: Point { x, y }, dancers }
}

// Two maypole rings that need ten dancers between them, and a free ring that has to meet the
// second.
pub fn row_of_three() -> Puzzle {
  tower = Obstacle { kind: :tower, circle: Circle { center: Point {}, radius: 150 } }
  partners: List<Pair> = [Pair { first: 0, second: 1 }, Pair { first: 1, second: 2 }]
  roles = [
    Role { spin: :clockwise, has_maypole: true },
    Role { spin: :counterclockwise, has_maypole: true },
    Role { spin: :clockwise },
  ]
  start = [ring_at(-266, 400, 4), ring_at(0, 400, 4), ring_at(500, -500, 12)]
  solution = [ring_at(-266, 400, 5), ring_at(0, 400, 5), ring_at(366, 400, 10)]
  Puzzle.of(Plan { partners, obstacles: [tower] }, roles, start, solution) else panic("it's valid")
}
