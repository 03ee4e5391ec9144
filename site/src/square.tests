import ./samples { five_in_a_loop, garland, landmark_at, ring_at }

fn broken_rules(square: Square) -> List<Rule> { Rule.all.filter(rule => not square.keeps(rule)) }

expect broken_rules(Square {}) == [:linked, :anchored]
expect garland().is_ready() and garland().plan().partners.size == 6

test "two rings aren't enough, and a third has to be linked" {
  var square = garland()
  square.stations.truncate(2)
  expect broken_rules(square) == [:linked] and square.unlinked().is_empty()
  square.stations.push(garland().stations[3])
  expect broken_rules(square) == [:linked] and square.unlinked() == [2]
}

test "maypoles count only on a pair of partners" (first: u8, second: u8) {
  (a, b) = (Int(first) % 6, Int(second) % 6)
  var square = garland()
  for i in 0..6 { square.stations[i].has_maypole = i == a or i == b }
  expect square.is_ready() == ((a - b).abs() is 1 | 5)
}

test "five rings in a loop break only the rule against odd cycles" {
  expect broken_rules(five_in_a_loop()) == [:even]
  expect five_in_a_loop().odd_loop() == [0, 1, 2, 3, 4]
}

// Poppy has a radius of 168, at (346, 0). The new ring's is 108.
test "rings are partners at a gap of 0 to 20 cm" {
  for (x, is_partner, is_clear) in [
    (621, false, false), (622, true, true), (642, true, true), (643, false, true),
  ] {
    var square = garland()
    square.stations.push(Station { ring: ring_at(x, 0, 4) })
    expect square.plan().are_partners(0, 6) == is_partner and square.keeps(:clear) == is_clear
  }
}

fn clashes_with(landmarks: [SmallLandmark]) -> List<Clash> {
  Square { ..garland(), landmarks }.clashes()
}

test "a landmark may brush anything, but overlap nothing" {
  expect clashes_with([
    landmark_at(:well, 584, 0), landmark_at(:stall, 730, 730), landmark_at(:well, 590, 730),
  ]).is_empty()
  expect clashes_with([landmark_at(:well, 583, 0)]) == [:between(:ring(0), :landmark(0))]
  expect clashes_with([landmark_at(:well, 0, -731)]) == [:with_houses(:landmark(0))]
  expect clashes_with([landmark_at(:well, 0, 0)]) == [:with_tower(:landmark(0))]
  expect clashes_with([landmark_at(:stall, 730, 730), landmark_at(:well, 591, 730)])
    == [:between(:landmark(0), :landmark(1))]
}

test "the first rings and landmarks that are added land clear of everything, and apart" {
  var square = Square {}
  for kind in [LandmarkKind.tree, :well, :stall, :tree] {
    square.add_ring()
    square.add_landmark(kind)
  }

  expect square.clashes().is_empty() and square.plan().partners.is_empty()
}
