fn circle(x: Coordinate, y: Coordinate, radius: Radius) -> Circle {
  Circle { center: Point { x, y }, radius }
}

test "circles touch from a gap of nothing up to the tolerance, and no further" {
  fixed = circle(0, 0, 100)
  expect fixed.contact(circle(249, 0, 150)) == :overlapping
  expect fixed.contact(circle(250, 0, 150)) == :touching
  expect fixed.contact(circle(270, 0, 150)) == :touching
  expect fixed.contact(circle(270, 1, 150)) == :apart
}

test "a circle inside another overlaps it" {
  expect circle(0, 0, 260).contact(circle(0, 0, 100)) == :overlapping
}

test "a gap is rounded away from zero" {
  fixed = circle(0, 0, 100)
  expect fixed.gap(circle(300, 400, 150)) == 250
  expect fixed.gap(circle(270, 1, 150)) == 21
  expect fixed.gap(circle(249, 1, 150)) == -1
}

expect circle(-700, 20, 100).wall_gap() == 0
expect circle(20, 701, 100).wall_gap() == -1
expect Point.nearest(900, -5) == Point { x: 800, y: -5 }
expect Point.within_walls(900, -701, 100) == Point { x: 700, y: -700 }
