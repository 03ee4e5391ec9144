// What runs into what, in a finished square.
import ./geometry { Circle }
import ./judge { tower }
import ./square { Piece, Square }

pub type Clash = between(Piece, Piece) | with_tower(Piece) | with_houses(Piece)

pub fn Clash.has(self, piece: Piece) -> Bool {
  match self {
    :between(a, b) => piece == a or piece == b
    :with_tower(a) | :with_houses(a) => piece == a
  }
}

pub fn clashes_in(square: Square) -> List<Clash> {
  claim result.is_empty() == is_clear(square)

  pieces = square.pieces()
  var found = List<Clash>()
  for i in 0..pieces.size { found.append(clashes_from(square, pieces, i)) }

  found
}

// A clash between two pieces is found from the earlier.
fn clashes_from(square: Square, pieces: [Piece], i: Size) -> List<Clash> {
  proved require pieces == square.pieces() and i < pieces.size
  claim result.is_empty() == stands_clear(square, i)

  (piece, circle) = (pieces[i], square.circle(pieces[i]))
  var found = List<Clash>()
  if circle.wall_gap() < 0 { found.push(:with_houses(piece)) }
  if circle.contact(tower.circle) == :overlapping { found.push(:with_tower(piece)) }
  spec is_clear_so_far = found.is_empty()
  for j in i + 1..pieces.size {
    invariant found.is_empty()
      == (is_clear_so_far
        and every k in i + 1..j { circle.contact(nth_circle(square, k)) != :overlapping })

    if circle.contact(square.circle(pieces[j])) == :overlapping {
      found.push(:between(piece, pieces[j]))
    }
  }

  found
}

// No ring or landmark overlaps anything, or runs into the houses.
pub spec fn is_clear(square: Square) -> Bool {
  every i in 0..square.stations.size + square.landmarks.size { stands_clear(square, i) }
}

spec fn stands_clear(square: Square, i: Int) -> Bool {
  circle = nth_circle(square, i)
  circle.wall_gap() >= 0
    and circle.contact(tower.circle) != :overlapping
    and every j in i + 1..square.stations.size + square.landmarks.size {
      circle.contact(nth_circle(square, j)) != :overlapping
    }
}

spec fn nth_circle(square: Square, i: Int) -> Circle {
  if i < square.stations.size {
    square.stations[i].ring.circle()
  } else {
    square.landmarks[i - square.stations.size].circle
  }
}
