import test_tabs { css, open_tab }

with test_tabs

test "each ring is drawn with its dancers, at the size that their count gives" {
  tab = open_tab("/")
  expect tab.count(css(".ring")) == 3 and tab.count(css(".tower")) == 1
  for name in ["poppy", "lupin", "broom"] {
    count = tab.count(css(".ring.troupe-{name} .dancer"))
    expect tab.texts(css(".ring.troupe-{name} .count")) == ["{count}"]
    expect tab.attribute(css(".ring.troupe-{name} .floor"), "r") == "{20 * count + 28}"
    expect tab.attribute(css(".ring.troupe-{name} .reach"), "stroke-width") == "20"
  }
}

// Poppy has 9 dancers at (-416, 319), Lupin 8 at (-383, -126), and Broom 11 at (428, 325).
test "the first dance lists its partners and their gaps" {
  tab = open_tab("/")
  expect tab.texts(css(".links .names")) == ["Poppy & Lupin", "Lupin & Broom"]
  expect tab.texts(css(".links .state")) == ["51 cm apart", "492 cm apart"]
  expect tab.is_visible("0 of 2 touching")
  expect tab.count(css(".cord")) == 2 and tab.count(css(".knot.apart")) == 2
  expect tab.texts(css(".troubles li")).is_empty()
}
