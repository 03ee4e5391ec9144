// Points and circles in the village square. Lengths are whole centimeters, and distances are
// compared by their squares, so no verdict depends on rounding.
import json { Json }

// The tower stands at the origin, and each wall is this far from it.
pub const half_side = 800

// Two circles touch if the gap between them is from nothing up to this. It's the only tolerance.
pub const tolerance = 20

pub type Coordinate = Int where -half_side <= it <= half_side
pub type Radius = Int where 0 < it <= half_side

// As on the screen, y points down.
pub data Point { x: Coordinate = 0, y: Coordinate = 0 }
pub Point is Json

pub data Circle { center: Point, radius: Radius }
pub Circle is Json

pub type Contact = overlapping | touching | apart

// The point of the square that's nearest to (x, y).
pub fn Point.nearest(x: Int, y: Int) -> Point {
  Point { x: x.clamp(-half_side, half_side), y: y.clamp(-half_side, half_side) }
}

// The nearest center to (x, y) for a circle that has to stay inside the walls.
pub fn Point.within_walls(x: Int, y: Int, radius: Radius) -> Point {
  limit = half_side - radius
  Point { x: x.clamp(-limit, limit), y: y.clamp(-limit, limit) }
}

pub fn Point.squared_distance(self, other: Point) -> Int {
  (@x - other.x) * (@x - other.x) + (@y - other.y) * (@y - other.y)
}

// In radians, clockwise from the east.
pub fn Point.angle_to(self, other: Point) -> F64 { F64(other.y - @y).atan2(F64(other.x - @x)) }

pub fn Circle.contact(self, other: Circle) -> Contact {
  spec dx = @center.x - other.center.x
  spec dy = @center.y - other.center.y
  spec edges_meet = @radius + other.radius
  claim (result == :overlapping) == (dx * dx + dy * dy < edges_meet * edges_meet)
  claim (result == :apart) == (dx * dx + dy * dy > (edges_meet + 20) * (edges_meet + 20))

  squared = @center.squared_distance(other.center)
  radii = @radius + other.radius
  if squared < radii * radii { return :overlapping }
  if squared <= (radii + tolerance) * (radii + tolerance) { :touching } else { :apart }
}

// The gap between two edges, which is negative if they overlap. It's rounded away from zero, so
// that the figure a player reads always agrees with the verdict.
pub fn Circle.gap(self, other: Circle) -> Int {
  claim (result < 0) == (@contact(other) == :overlapping)
  claim (result > tolerance) == (@contact(other) == :apart)

  // It's less than a centimeter from the true gap.
  spec between = result + @radius + other.radius
  claim @center.squared_distance(other.center) < (between + 1) * (between + 1)
  claim between == 0 or @center.squared_distance(other.center) > (between - 1) * (between - 1)

  squared = @center.squared_distance(other.center)
  root = squared.isqrt()
  rounded_down = root - @radius - other.radius
  if rounded_down < 0 or root * root == squared { rounded_down } else { rounded_down + 1 }
}

// How far the circle is from the nearest wall, which is negative if it pokes through.
pub fn Circle.wall_gap(self) -> Int { half_side - max(@center.x.abs(), @center.y.abs()) - @radius }
