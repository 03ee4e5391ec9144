import ./samples { five_in_a_loop, garland, landmark_at, ring_at }

fn all_reasons(square: Square) -> List<Text> { Rule.all.flat_map(rule => reasons(square, rule)) }

expect all_reasons(garland()).is_empty()

expect all_reasons(Square {})
  == ["Add 3 more rings.", "No two partners both have maypoles, so dragging alone could win."]

expect all_reasons(five_in_a_loop()) == [
  "Poppy, Lupin, Broom, Iris and Fern make a loop of 5. Partners turn opposite ways, like gears. Going round this loop, Fern ends up turning the same way as Poppy, so they'd jam.",
]

test "each unlinked ring and each clash is named" {
  var square = garland()
  square.stations[3].ring = ring_at(-700, 600, 4)
  square.stations[4].ring = ring_at(-200, -100, 4)
  square.landmarks = [
    landmark_at(:tree, 600, 600), landmark_at(:well, 520, 0), landmark_at(:tree, 500, 650),
  ]
  expect all_reasons(square) == [
    "Iris and Fern aren't linked to the others.",
    "Poppy overlaps Well 1.",
    "Iris runs into the houses.",
    "Fern overlaps the tower.",
    "Tree 1 overlaps Tree 2.",
  ]
}

// Two rings always have all the dancers between them, so nothing could upset them.
test "two partners at maypoles are told just to add a ring" {
  var square = garland()
  square.stations.truncate(2)
  expect all_reasons(square) == ["Add 1 more ring."]
}
