import test_tabs { css, open_tab }
import ./playing { advice, counts, gaps, play_solution, stars, tap_rings }
import ./program

with test_tabs

test "each ring is drawn with its dancers, at the size that their count gives" {
  tab = open_tab("/")
  expect tab.count(css(".ring")) == 3 and tab.count(css(".tower")) == 1
  for name in ["poppy", "lupin", "broom"] {
    count = tab.count(css(".ring.troupe-{name} .dancer"))
    expect tab.texts(css(".ring.troupe-{name} .count")) == ["{count}"]
    expect tab.attribute(css(".ring.troupe-{name} .floor"), "r") == "{20 * count + 28}"
    expect tab.attribute(css(".ring.troupe-{name} .reach"), "stroke-width") == "20"
  }
}

// Poppy has 9 dancers at (-416, 319), Lupin 8 at (-383, -126), and Broom 11 at (428, 325).
test "the first dance lists its partners and their gaps" {
  tab = open_tab("/")
  expect tab.texts(css(".links .names")) == ["Poppy & Lupin", "Lupin & Broom"]
  expect tab.texts(css(".links .state")) == ["51 cm apart", "492 cm apart"]
  expect tab.is_visible("0 of 2 touching")
  expect tab.count(css(".cord")) == 2 and tab.count(css(".knot.apart")) == 2
  expect tab.texts(css(".troubles li")).is_empty()
}

test "each named dance can be won on the page, for three stars" {
  set_time_limit(5m)
  for dance in 1..=program.named_dances {
    tab = open_tab("/?dance={dance}")
    play_solution(tab, dance)
    expect tab.is_visible("The whole square turns!") and stars(tab) == 3
    tab.close()
  }
}

test "the README's way to win the first dance goes as it says" {
  tab = open_tab("/")
  expect counts(tab) == "9 8 11" and gaps(tab)[0] == "51 cm apart"
  tap_rings(tab, "broom poppy lupin")
  expect counts(tab) == "10 9 9" and gaps(tab)[0] == "touching"
  tap_rings(tab, "broom")
  for key in List.filled(19, "up") + List.filled(15, "left") { tab.press(key) }
  expect tab.is_visible("The whole square turns!") and stars(tab) == 3
  expect advice(tab) == "You moved 2 dancers, right on par, and took no hints."
}

test "the choice of silence is remembered" {
  tab = open_tab("/")
  expect tab.attribute("Sound", "aria-pressed") == "true"
  tab.click("Sound")
  tab.reload()
  expect tab.attribute("Sound", "aria-pressed") == "false"
}

test "the first dance teaches each step in turn" {
  tab = open_tab("/")
  expect advice(tab).starts_with("Poppy and Lupin are partners and must touch")
  tap_rings(tab, "broom poppy poppy poppy broom")
  expect advice(tab).starts_with("Now Poppy and Lupin overlap.")
  tap_rings(tab, "poppy broom poppy")
  expect advice(tab).starts_with("They touch!")
}

test "the lesson doesn't go on to Broom while Lupin has grown into the tower" {
  tab = open_tab("/")
  tap_rings(tab, "broom lupin lupin broom poppy lupin lupin poppy")
  expect counts(tab) == "7 12 9" and gaps(tab)[0] == "touching"
  expect advice(tab).starts_with("They touch, but Lupin hits the tower.")
}

test "the help opens, gives the tolerance, and closes" {
  tab = open_tab("/")
  tab.click("How to play")
  expect tab.is_visible("Touching: 0 to 20 cm")
  tab.press("escape")
  expect not tab.is_visible("Touching: 0 to 20 cm")
}

test "the marks on the square and the gauges stand where the gaps are" {
  tab = open_tab("/")

  // Lupin lies 85.76 degrees anticlockwise from east of Poppy, whose radius is 208, across a gap
  // of 51.
  expect tab.attribute(css(".knot:not(:has(.bead))"), "transform")
    == "translate(-416 319) rotate(-85.76) translate(233)"

  // The bead at Lupin's end of the long cord is in Broom's color.
  expect tab.attribute(css(".bead.troupe-broom"), "cx") == "-232"
  expect tab.attribute(css(".links li:first-child .gauge circle"), "cx") == "51"
  expect tab.attribute(css(".links li:first-child .gauge rect"), "width") == "20"
  tap_rings(tab, "broom poppy poppy poppy")
  expect tab.attribute(css(".links li:first-child .gauge circle"), "cx") == "-10"
  expect tab.texts(css(".links .state")) == ["10 cm overlap", "552 cm apart"]
  expect tab.count(css(".knot.overlapping")) == 1
}

test "the largest dance fits a small phone" {
  tab = open_tab("/?dance=12")
  tab.resize(340, 700)
  expect not tab.overflows_horizontally(css("html"))
}

test "clicking about at random breaks nothing" {
  set_time_limit(2m)
  open_tab("/?dance=3").run_random_steps(60)
}
