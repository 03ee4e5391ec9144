import math { tau }
import test_tabs { BrowserTab, css, open_tab }
import ./geometry { Circle, Point }
import ./measuring { Drawn, dances_to_measure, is_painted, measure, open_to_scale }
import ./playing { tap_rings }
import ./program

with test_tabs

// The figures are README.md's, and not the code's constants.
fn edge_of(ring: Ring) -> Circle {
  Circle { center: ring.center, radius: 28 + 20 * ring.dancers }
}

// Whether a shape is on the circle that a ring's dancers stand on, this many places round from
// east.
fn stands_at(drawn: Drawn, ring: Ring, place: F64) -> Bool {
  (radius, angle) = (F64(20 * ring.dancers), tau * place / F64(ring.dancers))
  x = F64(ring.center.x) + radius * angle.cos()
  y = F64(ring.center.y) + radius * angle.sin()
  drawn.distance_to(x, y) < 1.0
}

fn expect_drawn(tab: BrowserTab, rings: [Ring]) {
  expect measure(tab, ".floor").map(floor => floor.circle()) == rings.map(edge_of)
  for i, band in measure(tab, ".reach") {
    // A stroke is centered on its circle, so that runs along the middle of the band.
    expect band.circle() == Circle { ..edge_of(rings[i]), radius: edge_of(rings[i]).radius + 10 }
  }

  for i, ring in rings {
    skirts = measure(tab, ".troupe-{troupe.of(i).name} .skirt")
    hands = measure(tab, ".troupe-{troupe.of(i).name} .hand")
    expect skirts.size == ring.dancers and hands.size == 2 * ring.dancers
    for place, skirt in skirts {
      expect stands_at(skirt, ring, F64(place))
      expect stands_at(hands[2 * place], ring, F64(place) + 0.5)
      expect stands_at(hands[2 * place + 1], ring, F64(place) - 0.5)
    }
  }
}

test "each ring is drawn as it's judged, with its dancers hand in hand on the circle of their count" {
  set_time_limit(5m)
  var counts_seen = Set<Int>()
  for dance in dances_to_measure {
    tab = open_to_scale(dance)
    start = program.puzzle(dance).start
    expect_drawn(tab, start)
    for ring in start { counts_seen.add(ring.dancers) }
    tab.close()
  }

  expect counts_seen.size == 9
}

test "rings that have been resized or moved are drawn as they're now judged" {
  tab = open_to_scale(1)
  tap_rings(tab, "lupin poppy poppy poppy")
  playing.drag(tab, (428, 325), (500, 100))
  expect_drawn(tab, [
    Ring { center: Point { x: -416, y: 319 }, dancers: 12 },
    Ring { center: Point { x: -383, y: -126 }, dancers: 5 },
    Ring { center: Point { x: 500, y: 100 }, dancers: 11 },
  ])
}

// The ring's outline is 4 cm wide, and so covers the band's first 2.
test "the pale band is painted from a ring's edge to 20 cm outside it" {
  set_time_limit(2m)
  tab = open_to_scale(1)
  for i, ring in program.puzzle(1).start {
    (name, edge) = (troupe.of(i).name, edge_of(ring).radius)
    for degrees in [0, 180] {
      expect is_painted(tab, ".troupe-{name} .floor", ring.center, degrees, edge + 1)
      expect is_painted(tab, ".troupe-{name} .reach", ring.center, degrees, edge + 3)
      expect is_painted(tab, ".troupe-{name} .reach", ring.center, degrees, edge + 19)
      expect not is_painted(tab, ".troupe-{name} .reach", ring.center, degrees, edge + 21)
    }
  }
}

test "just the rings that can't be moved have a maypole and ribbons" {
  tab = open_tab("/")
  names = ["poppy", "lupin", "broom"]
  expect names.map(name => tab.count(css(".troupe-{name} .maypole"))) == [1, 1, 0]
  expect names.map(name => tab.count(css(".troupe-{name} .ribbon"))) == [9, 8, 0]
}

test "a hint is chalked at its ring's place and size in the solution" {
  tab = open_to_scale(1)
  for _ in 0..3 { tab.click("Hint") }
  expect measure(tab, ".chalk circle").map(mark => mark.circle())
    == program.puzzle(1).solution.map(edge_of)
}
