import ./samples { garland, landmark_at }
import ./square { SmallLandmark }

fn clashes_with(landmarks: [SmallLandmark]) -> List<Clash> {
  clashes_in(Square { ..garland(), landmarks })
}

test "a landmark may brush anything, but overlap nothing" {
  expect clashes_with([
    landmark_at(:well, 584, 0), landmark_at(:stall, 730, 730), landmark_at(:well, 590, 730),
  ]).is_empty()
  expect clashes_with([landmark_at(:well, 583, 0)]) == [:between(:ring(0), :landmark(0))]
  expect clashes_with([landmark_at(:well, 0, -731)]) == [:with_houses(:landmark(0))]
  expect clashes_with([landmark_at(:well, 0, 0)]) == [:with_tower(:landmark(0))]
  expect clashes_with([landmark_at(:stall, 730, 730), landmark_at(:well, 591, 730)])
    == [:between(:landmark(0), :landmark(1))]
}
