// The changes that the workshop makes to a finished square.
import ./geometry { Circle, Point, Radius, half_side }
import ./judge { Landmark, LandmarkKind, tower }
import ./ring { Count, Ring, radius_for }
import ./square { Piece, Square, Station, most_landmarks, most_rings }

const new_ring_dancers = 7

pub fn has_room_for_ring(square: Square) -> Bool { square.stations.size < most_rings }
pub fn has_room_for_landmark(square: Square) -> Bool { square.landmarks.size < most_landmarks }

pub fn add_ring(edit square: Square) {
  require has_room_for_ring(square)

  center = emptiest_spot(square, radius_for(new_ring_dancers))
  square.stations.push(Station { ring: Ring { center, dancers: new_ring_dancers } })
}

pub fn add_landmark(edit square: Square, kind: LandmarkKind) {
  require has_room_for_landmark(square) and kind != :tower

  radius: Radius = if kind == :tree { 100 } else { 70 }
  square.landmarks.push(Landmark {
    kind,
    circle: Circle { center: emptiest_spot(square, radius), radius },
  })
}

// Something new goes where it's least in the way.
fn emptiest_spot(square: Square, radius: Radius) -> Point {
  taken = square.pieces().map(piece => square.circle(piece)) + [tower.circle]
  limit = half_side - radius - 20
  var best = Point {}, most_room = Int.min_value()
  for y in -limit..=limit by limit / 12 {
    for x in -limit..=limit by limit / 12 {
      circle = Circle { center: Point { x, y }, radius }
      room = taken.map(other => circle.gap(other)).min() else panic("the tower is always there")
      if room > most_room { (best, most_room) = (circle.center, room) }
    }
  }

  best
}

// The later ones move up, and so rings take the earlier names.
pub fn remove(edit square: Square, piece: Piece) {
  match piece {
    :ring(i) => _ = square.stations.remove(i)
    :landmark(i) => _ = square.landmarks.remove(i)
  }
}

pub fn place(edit square: Square, piece: Piece, center: Point) {
  match piece {
    :ring(i) => square.stations[i].ring.center = center
    :landmark(i) => square.landmarks[i].circle.center = center
  }
}

// It does nothing if the ring would have too few dancers or too many.
pub fn add_dancers(edit square: Square, ring: Size, more: Int) {
  square.stations[ring].ring.dancers =
    Count.of(square.stations[ring].ring.dancers + more) else return
}

pub fn toggle_maypole(edit square: Square, ring: Size) {
  square.stations[ring].has_maypole = not square.stations[ring].has_maypole
}
