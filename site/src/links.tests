import test_tabs
import ./measuring { measure, open_to_scale }

with test_tabs

// Broom, whose radius is 248, is at (428, 325). Lupin, with 188, is 928 cm away at (-383, -126), so
// their edges are nearest at (211.3, 204.5) and (-218.7, -34.6).
test "a cord runs from edge to edge" {
  tab = open_to_scale(1)
  [near_lupin] = measure(tab, ".cord .troupe-broom") else panic("Broom has one partner")
  near_broom = measure(tab, ".cord .troupe-lupin")[1]
  expect (near_lupin.x - near_lupin.radius).is_near(-218.7, 1.0)
  expect (near_broom.x + near_broom.radius).is_near(211.3, 1.0)
  expect near_lupin.y.is_near(25.2, 1.0) and near_broom.y.is_near(144.7, 1.0)
}
