// What the pointer takes in the workshop's finished square, and where it lands.
import ./arrows { Arrow }
import ./clash { clashes_in }
import ./editing
import ./geometry { Point }
import ./indexes { indexes }
import ./judge { Pair }
import ./layout { Layout }
import ./magnet
import ./pairing { layout_of }
import ./picking { Spot }
import ./square { Piece, Square }

// Landmarks are small, so a finger may miss one by this much.
const landmark_reach = 30

// A ring's middle comes first, and then a landmark, so neither can be buried out of reach.
pub fn piece_at(square: Square, spot: Spot) -> Piece? {
  ring = picking.ring_at(layout_of(square), spot)
  if ring is some(i) and picking.is_in_middle(square.stations[i].ring, spot) { return :ring(i) }

  margin = if ring is none { landmark_reach } else { 0 }
  near = indexes(square.landmarks.size).filter(i => {
    circle = square.landmarks[i].circle
    spot.squared_distance(circle.center) <= (circle.radius + margin).pow(2)
  })

  landmark = near.min_by(i => (spot.squared_distance(square.landmarks[i].circle.center), -i))
    else return :ring(try ring)
  :landmark(landmark)
}

// The center of a piece that's held at (x, y). It's never through a wall.
pub fn settle(square: Square, piece: Piece, x: Int, y: Int) -> Point {
  held = Point.within_walls(x, y, square.circle(piece).radius)
  :ring(i) = piece else return held
  unless_it_clashes(square, piece, magnet.settle(courting(square, i), i, x, y), held)
}

// Its center after one press of an arrow key.
pub fn step(square: Square, piece: Piece, arrow: Arrow, is_fine: Bool) -> Point {
  straight = arrows.slide(square.circle(piece), arrow, is_fine)
  :ring(i) = piece else return straight
  unless_it_clashes(square, piece, arrows.step(courting(square, i), i, arrow, is_fine), straight)
}

// Any other ring would do as a partner, so the magnet is told that they all are.
fn courting(square: Square, ring: Size) -> Layout {
  var layout = layout_of(square)
  others = indexes(square.stations.size).filter(other => other != ring)
  layout.plan.partners = others.map(other => Pair { first: ring, second: other })
  layout
}

// Here a touch is never worth running into something.
fn unless_it_clashes(square: Square, piece: Piece, pulled: Point, unpulled: Point) -> Point {
  if clashes_at(square, piece, pulled) > clashes_at(square, piece, unpulled) {
    unpulled
  } else {
    pulled
  }
}

fn clashes_at(take square: Square, piece: Piece, center: Point) -> Int {
  editing.place(edit square, piece, center)
  clashes_in(square).size
}
