import test_tabs { css, open_tab }
import ./geometry { Point }
import ./measuring { dances_to_measure, is_painted, measure, open_to_scale }
import ./program

with test_tabs

// How much of a landmark's radius its base circle takes. The rest is a tree's lobes, or a stroke.
fn base_share(kind: judge.LandmarkKind) -> F64 {
  if kind == :tree { 0.9 } else { 0.98 }
}

test "each landmark is drawn where it's judged to be, and as large" {
  set_time_limit(2m)
  for dance in dances_to_measure {
    tab = open_to_scale(dance)
    for kind in judge.LandmarkKind.all {
      judged = program.puzzle(dance).plan.landmarks.filter(landmark => landmark.kind == kind)
      drawn = measure(tab, ".landmark.{kind.name} > g > circle:first-child")
      expect drawn.size == judged.size
      for i, landmark in judged {
        expect drawn[i].circle().center == landmark.circle.center
        expect drawn[i].radius.is_near(base_share(kind) * F64(landmark.circle.radius), 0.1)
      }
    }

    tab.close()
  }
}

// No ring covers a landmark at the start of the first dance.
test "a landmark's paint ends at the edge that's judged, on every side" {
  set_time_limit(2m)
  tab = open_to_scale(1)
  for landmark in program.puzzle(1).plan.landmarks {
    (center, radius) = (landmark.circle.center, landmark.circle.radius)
    body = ".landmark.{landmark.kind.name} > g"

    // A tree has a lobe to the north. The notches between lobes are a tenth of its radius deep.
    expect is_painted(tab, body, center, 270, radius - 2)
    solid = if landmark.kind == :tree { radius * 9 / 10 } else { radius }
    for degrees in 30..360 by 60 {
      expect is_painted(tab, body, center, degrees, solid - 2)
      expect not is_painted(tab, body, center, degrees, radius + 2)
    }
  }
}

test "each wall's face is drawn 8 meters from the tower" {
  tab = open_to_scale(1)
  expect measure(tab, ".paving").map(drawn => drawn.circle())
    == [geometry.Circle { center: Point {}, radius: 800 }]
  for degrees in 0..360 by 90 {
    expect not is_painted(tab, ".wall", Point {}, degrees, 798)
    expect is_painted(tab, ".wall", Point {}, degrees, 802)
  }
}

test "each landmark looks like what the checklist calls it" {
  tab = open_tab("/")
  parts = [".tower .drum", ".tree .leaves-light", ".well .water", ".stall .awning"]
  expect parts.map(part => tab.count(css(".landmark{part}"))) == [1, 2, 1, 1]
}
