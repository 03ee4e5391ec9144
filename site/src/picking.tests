import ./game { Game }
import ./program { DanceNumber }
import ./samples

test "a dancer is found at their own place, and nobody between places or in the middle" {
  four = samples.ring_at(100, 100, 4)
  expect dancer_at(four, Spot { x: 180, y: 95 }) == 0
  expect dancer_at(four, Spot { x: 100, y: 200 }) == 1
  expect dancer_at(four, Spot { x: 100, y: 20 }) == 3
  expect dancer_at(four, Spot { x: 157, y: 157 }) is none
  expect dancer_at(four, Spot { x: 100, y: 100 }) is none
}

// Rings often overlap at the start of a dance, and always touch at its end.
fn start_and_end(number: DanceNumber) -> List<Game> {
  won = samples.solved(number)
  [Game(won.puzzle), won]
}

fn middle_of(ring: Ring) -> Spot { Spot { x: ring.center.x, y: ring.center.y } }

fn spots_around(center: Spot, radius: Int, count: Size) -> List<Spot> {
  List.filled_by(count, i => {
    angle = tau * F64(i) / F64(count)
    Spot {
      x: center.x + (F64(radius) * angle.cos()).round().to_int_clamped(),
      y: center.y + (F64(radius) * angle.sin()).round().to_int_clamped(),
    }
  })
}

fn dancers_of(ring: Ring) -> List<Spot> {
  spots_around(middle_of(ring), 20 * ring.dancers, ring.dancers)
}

fn is_within(distance: Int, a: Spot, b: Spot) -> Bool {
  (a.x - b.x).pow(2) + (a.y - b.y).pow(2) <= distance.pow(2)
}

test "a skirt picks its dancer, unless a ring's middle is there or a dancer is drawn over it" (
  number: DanceNumber,
) {
  for game in start_and_end(number) {
    for i, ring in game.rings {
      drawn_later = game.rings[i + 1..].flat_map(dancers_of)
      for place, dancer in dancers_of(ring) {
        for spot in spots_around(dancer, 24, 8) {
          if game.rings.any(rival => is_within(50, middle_of(rival), spot)) { continue }
          if drawn_later.any(rival => is_within(34, rival, spot)) { continue }
          expect ring_at(game.layout(), spot) == i and dancer_at(ring, spot) == place
        }
      }
    }
  }
}

test "a floor that no other ring reaches picks its own ring" (number: DanceNumber) {
  for game in start_and_end(number) {
    for i, ring in game.rings {
      for spot in spots_around(middle_of(ring), ring.circle().radius - 2, 90) {
        reaching =
          game.rings.count(rival => is_within(rival.circle().radius + 5, middle_of(rival), spot))
        if reaching == 1 { expect ring_at(game.layout(), spot) == i }
      }
    }
  }
}

test "a ring can be taken by its middle, even with another ring's dancer there" (
  number: DanceNumber,
) {
  var game = Game(program.puzzle(number))
  free = game.puzzle.roles.find_where(role => not role.has_maypole) else panic("none is free")
  for dancer in game.rings.flat_map(dancers_of) {
    center = Point.nearest(dancer.x + 10, dancer.y)
    game.place(free, center)
    spot = Spot { x: center.x - 10, y: center.y }
    if game.rings.count(rival => is_within(10, middle_of(rival), spot)) > 1 { continue }
    expect ring_at(game.layout(), spot) == free and dancer_at(game.rings[free], spot) is none
  }
}
