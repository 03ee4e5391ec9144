// Finds what's under the pointer.
import math { tau }
import ./game { Game }
import ./geometry { Point, half_side, tolerance }
import ./ring { Ring, fewest_dancers, radius_per_dancer }

// Dancers are a little easier to pick up than they look.
const dancer_reach = 32

// A ring's middle is as large as the smallest ring has room for.
const middle_reach = fewest_dancers * radius_per_dancer - dancer_reach

// Where rings overlap, the earlier of these wins. Middles are first, so that no ring can be buried
// out of reach.
type Part = middle | dancer | floor | band

pub fn ring_at(game: Game, point: Point) -> Int? {
  // A pointer that has left the square is reported at the wall, where it mustn't pick a ring.
  if max(point.x.abs(), point.y.abs()) == half_side { return none }
  covering = List.filled_by(game.rings.size, i => i).filter(i => {
    circle = game.rings[i].circle()
    circle.center.squared_distance(point) <= (circle.radius + tolerance).pow(2)
  })

  covering.min_by(i => {
    ring = game.rings[i]
    part = part_at(ring, point)

    // Of two dancers, it's the one who's drawn on top. Otherwise it's the nearest center.
    order = if part == :dancer { -i } else { ring.center.squared_distance(point) }
    (Int(part), order, game.has_maypole(i), ring.dancers)
  })
}

fn part_at(ring: Ring, point: Point) -> Part {
  squared = ring.center.squared_distance(point)
  if squared < middle_reach.pow(2) { return :middle }
  if dancer_at(ring, point) is not none { return :dancer }
  if squared <= ring.circle().radius.pow(2) { :floor } else { :band }
}

// The place in the ring of the dancer at a point. Place 0 is to the east, and they go clockwise.
pub fn dancer_at(ring: Ring, point: Point) -> Int? {
  step = tau / F64(ring.dancers)
  nearest = (ring.center.angle_to(point) / step).round()
  radius = F64(ring.dancers * radius_per_dancer)
  dx = F64(point.x - ring.center.x) - radius * (nearest * step).cos()
  dy = F64(point.y - ring.center.y) - radius * (nearest * step).sin()
  if dx.hypot(dy) > F64(dancer_reach) { return none }
  nearest.to_int_clamped().floor_mod(ring.dancers)
}
