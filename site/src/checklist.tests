import test_tabs { BrowserTab, css, open_tab }
import ./playing { gaps, tap_rings }

with test_tabs

// The gap that the first gauge's dot points to, if its green stretch runs from 0 to 20 cm.
fn reading(tab: BrowserTab) -> Int {
  band = tab.bounding_box(css(".links li:first-child .gauge rect"))
  dot = tab.bounding_box(css(".links li:first-child .gauge circle"))
  (20.0 * (dot.x + dot.width / 2.0 - band.x) / band.width).round().to_int_clamped()
}

// Poppy and Lupin start 50.2 cm apart, and each dancer from Broom takes 20 off that.
test "a gauge's dot is on its green stretch just when the pair is touching" {
  tab = open_tab("/")
  expect reading(tab) == 51 and gaps(tab)[0] == "51 cm apart"
  tap_rings(tab, "broom poppy")
  expect reading(tab) == 31 and gaps(tab)[0] == "31 cm apart"
  tap_rings(tab, "poppy")
  expect reading(tab) == 11 and gaps(tab)[0] == "touching"
  tap_rings(tab, "poppy")
  expect reading(tab) == -10 and gaps(tab)[0] == "10 cm overlap"
}

test "a gap that's off the gauge stops at its end, well clear of the green" {
  tab = open_tab("/")
  tap_rings(tab, "lupin broom lupin")
  expect reading(tab) == 60 and gaps(tab)[0] == "71 cm apart"
  tap_rings(tab, "broom poppy poppy poppy lupin lupin lupin")
  expect reading(tab) == -40 and gaps(tab)[0] == "50 cm overlap"
}

test "each row wears its two partners' colors" {
  tab = open_tab("/")
  for (row, name) in [(1, "poppy"), (1, "lupin"), (2, "lupin"), (2, "broom")] {
    expect tab.count(css(".links li:nth-child({row}) .swatch.troupe-{name}")) == 1
  }
}
