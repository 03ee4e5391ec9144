import ./samples

test "a dancer is found at their own place, and nobody between places or in the middle" {
  four = samples.ring_at(100, 100, 4)
  expect dancer_at(four, Point { x: 180, y: 95 }) == 0
  expect dancer_at(four, Point { x: 100, y: 200 }) == 1
  expect dancer_at(four, Point { x: 100, y: 20 }) == 3
  expect dancer_at(four, Point { x: 157, y: 157 }) is none
  expect dancer_at(four, Point { x: 100, y: 100 }) is none
}
