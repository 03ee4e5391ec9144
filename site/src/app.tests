import test_tabs { css, open_tab }

with test_tabs

test "each ring is drawn with its dancers, at the size that their count gives" {
  tab = open_tab("/")
  expect tab.count(css(".ring")) == 3 and tab.count(css(".tower")) == 1
  for name in ["poppy", "lupin", "broom"] {
    count = tab.count(css(".ring.troupe-{name} .dancer"))
    expect tab.texts(css(".ring.troupe-{name} .count")) == ["{count}"]
    expect tab.attribute(css(".ring.troupe-{name} .floor"), "r") == "{20 * count + 28}"
    expect tab.attribute(css(".ring.troupe-{name} .reach"), "stroke-width") == "20"
  }
}
