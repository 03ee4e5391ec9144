import ./program { DanceNumber }
import ./samples

test "a dancer is found at their own place, and nobody between places or in the middle" {
  four = samples.ring_at(100, 100, 4)
  expect dancer_at(four, Point { x: 180, y: 95 }) == 0
  expect dancer_at(four, Point { x: 100, y: 200 }) == 1
  expect dancer_at(four, Point { x: 100, y: 20 }) == 3
  expect dancer_at(four, Point { x: 157, y: 157 }) is none
  expect dancer_at(four, Point { x: 100, y: 100 }) is none
}

// Rings often overlap at the start of a dance, and always touch at its end.
fn start_and_end(number: DanceNumber) -> List<Game> {
  puzzle = program.puzzle(number)
  [Game(puzzle), Game.resume(puzzle, puzzle.solution, 0) else panic("it's the solution")]
}

fn points_around(center: Point, radius: Int, count: Size) -> List<Point> {
  List.filled_by(count, i => {
    angle = tau * F64(i) / F64(count)
    Point.nearest(
      center.x + (F64(radius) * angle.cos()).round().to_int_clamped(),
      center.y + (F64(radius) * angle.sin()).round().to_int_clamped(),
    )
  })
}

fn dancers_of(ring: Ring) -> List<Point> {
  points_around(ring.center, 20 * ring.dancers, ring.dancers)
}

fn is_within(distance: Int, a: Point, b: Point) -> Bool { a.squared_distance(b) <= distance.pow(2) }

test "a skirt picks its dancer, unless a ring's middle is there or a dancer is drawn over it" (
  number: DanceNumber,
) {
  for game in start_and_end(number) {
    for i, ring in game.rings {
      drawn_later = game.rings[i + 1..].flat_map(dancers_of)

      // Shifting the ring by 24 cm gives a point on the hem of each skirt.
      for center in points_around(ring.center, 24, 8) {
        for place, point in dancers_of(Ring { ..ring, center }) {
          if game.rings.any(rival => is_within(50, rival.center, point)) { continue }
          if drawn_later.any(rival => is_within(34, rival, point)) { continue }
          expect ring_at(game, point) == i and dancer_at(ring, point) == place
        }
      }
    }
  }
}

test "a floor that no other ring reaches picks its own ring" (number: DanceNumber) {
  for game in start_and_end(number) {
    for i, ring in game.rings {
      for point in points_around(ring.center, ring.circle().radius - 2, 90) {
        reaching =
          game.rings.count(rival => is_within(rival.circle().radius + 5, rival.center, point))
        if reaching == 1 { expect ring_at(game, point) == i }
      }
    }
  }
}

test "a ring can be taken by its middle, even with another ring's dancer there" (
  number: DanceNumber,
) {
  var game = Game(program.puzzle(number))
  free = game.puzzle.roles.find_where(role => not role.has_maypole) else panic("none is free")
  for spot in game.rings.flat_map(dancers_of) {
    game.place(free, Point.nearest(spot.x + 10, spot.y))
    if game.rings.count(rival => is_within(10, rival.center, spot)) > 1 { continue }
    expect ring_at(game, spot) == free and dancer_at(game.rings[free], spot) is none
  }
}
