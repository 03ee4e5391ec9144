import ./clash { clashes_in }
import ./pairing { plan_of }

test "the first rings and landmarks that are added land clear of everything, and apart" {
  var square = Square {}
  for kind in [LandmarkKind.tree, :well, :stall, :tree] {
    add_ring(edit square)
    add_landmark(edit square, kind)
  }

  expect clashes_in(square).is_empty() and plan_of(square).partners.is_empty()
}
