import ./samples { garland, landmark_at, ring_at }
import ./square { Station }

// A ring of 4 touches Poppy, at (346, 0), when it's from 622 to 642 east of the tower.
fn with_seventh(x: Int, y: Int) -> Square {
  var square = garland()
  square.stations.push(Station { ring: ring_at(x, y, 4) })
  square
}

test "the magnet draws a ring in to touch any other, by pointer or by arrow" {
  for x in [600, 618, 646, 668] {
    expect 622 <= settle(with_seventh(0, 0), :ring(6), x, 0).x <= 642
  }

  expect 622 <= step(with_seventh(692, 0), :ring(6), :left, false).x <= 642
  expect step(with_seventh(650, 0), :ring(6), :left, true) == Point { x: 646, y: 0 }
  expect settle(with_seventh(0, 0), :ring(6), 651, -603) == Point { x: 651, y: -603 }
}

test "the magnet never pulls a ring into anything" (x: u8, y: u8) {
  square = Square { ..with_seventh(0, 0), landmarks: [landmark_at(:well, 560, 140)] }
  held = Point { x: 628 + Int(x) / 4, y: Int(y) / 4 - 50 }
  settled = settle(square, :ring(6), held.x, held.y)
  expect clashes_at(square, :ring(6), settled) <= clashes_at(square, :ring(6), held)
}

test "a landmark goes just where it's put, and stops at the wall" {
  square = Square { ..garland(), landmarks: [landmark_at(:well, 700, 0)] }
  expect settle(square, :landmark(0), 601, 3) == Point { x: 601, y: 3 }
  expect settle(square, :landmark(0), 900, -900) == Point { x: 730, y: -730 }
  expect step(square, :landmark(0), :left, false) == Point { x: 660, y: 0 }
  expect step(square, :landmark(0), :right, false) == Point { x: 730, y: 0 }
}

test "a landmark and a ring that are piled up can each be taken" {
  square = Square {
    ..garland(),
    landmarks: [landmark_at(:well, 346, 0), landmark_at(:tree, 600, 600)],
  }

  taken = [346, 406, 446].map(x => piece_at(square, Spot { x, y: 0 }))
  expect taken == [:ring(0), :landmark(0), :ring(0)]
  expect piece_at(square, Spot { x: 725, y: 600 }) == :landmark(1)
  expect piece_at(square, Spot { x: 0, y: 0 }) is none
}
