// Finds what's under the pointer.
import math { tau }
import ./geometry { Point, tolerance }
import ./indexes { indexes }
import ./layout { Layout }
import ./ring { Ring, fewest_dancers, radius_per_dancer }

// Where the pointer is. Unlike a Point, it may be beyond the walls, as part of a ring may be.
pub data Spot { x: Int, y: Int }

pub fn Spot.squared_distance(self, point: Point) -> Int {
  (@x - point.x).pow(2) + (@y - point.y).pow(2)
}

// Where this spot was, before the picture was turned and scaled about the tower.
pub fn Spot.before_turning(self, degrees: F64, scale: F64) -> Spot {
  (x, y, angle) = (F64(@x) / scale, F64(@y) / scale, degrees.to_radians())
  Spot {
    x: (x * angle.cos() + y * angle.sin()).round().to_int_clamped(),
    y: (y * angle.cos() - x * angle.sin()).round().to_int_clamped(),
  }
}

// Dancers are a little easier to pick up than they look.
const dancer_reach = 32

// A ring's middle is as large as the smallest ring has room for.
const middle_reach = fewest_dancers * radius_per_dancer - dancer_reach

// Where rings overlap, the earlier of these wins. Middles are first, so that no ring can be buried
// out of reach.
type Part = middle | dancer | floor | band

pub fn ring_at(layout: Layout, spot: Spot) -> Int? {
  covering = indexes(layout.rings.size).filter(i => {
    circle = layout.rings[i].circle()
    spot.squared_distance(circle.center) <= (circle.radius + tolerance).pow(2)
  })

  covering.min_by(i => {
    ring = layout.rings[i]
    part = part_at(ring, spot)

    // Of two dancers, it's the one who's drawn on top. Otherwise it's the nearest center.
    order = if part == :dancer { -i } else { spot.squared_distance(ring.center) }
    (Int(part), order, layout.has_maypole(i), ring.dancers)
  })
}

pub fn is_in_middle(ring: Ring, spot: Spot) -> Bool {
  spot.squared_distance(ring.center) < middle_reach.pow(2)
}

fn part_at(ring: Ring, spot: Spot) -> Part {
  if is_in_middle(ring, spot) { return :middle }
  if dancer_at(ring, spot) is not none { return :dancer }
  if spot.squared_distance(ring.center) <= ring.circle().radius.pow(2) { :floor } else { :band }
}

// The place in the ring of the dancer at a spot. Place 0 is to the east, and they go clockwise.
pub fn dancer_at(ring: Ring, spot: Spot) -> Int? {
  step = tau / F64(ring.dancers)
  (x, y) = (F64(spot.x - ring.center.x), F64(spot.y - ring.center.y))
  nearest = (y.atan2(x) / step).round()
  radius = F64(ring.dancers * radius_per_dancer)
  dx = x - radius * (nearest * step).cos()
  dy = y - radius * (nearest * step).sin()
  if dx.hypot(dy) > F64(dancer_reach) { return none }
  nearest.to_int_clamped().floor_mod(ring.dancers)
}
