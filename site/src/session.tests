import test_tabs { css, open_blank_tab, open_tab }
import ./playing {
  center, choose, counts, drag, hint_labels, hints, is_near, score, solve_first_dance, stars,
  tap_rings,
}

with test_tabs

test "a half-arranged square survives a reload, and a visit to another dance" {
  tab = open_tab("/")
  tap_rings(tab, "lupin poppy")
  drag(tab, (428, 325), (450, -400))
  tab.click("Hint")
  tab.reload()
  choose(tab, "The Garland, 0 of 3 stars")
  expect tab.count(css(".ring")) == 6 and hints(tab) == 0 and tab.is_disabled("Undo")
  choose(tab, "First Steps, 0 of 3 stars")
  expect counts(tab) == "10 7 11" and score(tab) == "28 1 2" and hints(tab) == 1
  expect is_near(center(tab, "broom"), (450, -400))
}

test "the program keeps the best stars" {
  tab = open_tab("/")
  solve_first_dance(tab)
  tab.click("Start over")
  tab.click("Hint")
  solve_first_dance(tab)
  tab.click("All dances")
  expect tab.is_visible("First Steps, 3 of 3 stars") and tab.count(css(".tile .earned")) == 3
}

test "a giver from one dance is forgotten in the next" {
  tab = open_tab("/?dance=8")
  tab.press_in(playing.ring("sage"), "enter")
  expect tab.count(css(".giver")) == 1
  choose(tab, "First Steps, 0 of 3 stars")
  tap_rings(tab, "poppy")
  expect counts(tab) == "9 8 11"
}

test "the program is given just the stars that were earned, and a reload forgives no hint" {
  tab = open_tab("/")
  tab.click("Hint")
  tab.reload()
  solve_first_dance(tab)
  tab.reload()
  expect stars(tab) == 2
  tab.click("All dances")
  expect tab.is_visible("First Steps, 2 of 3 stars") and tab.count(css(".tile .earned")) == 2
}

// Encore 517 as the first release saved it, after a hint, two dancers from Poppy to Lupin, and a
// drag of Iris. The page's own code, in JavaScript, has to make the square that this fits.
const saved_encore = `{"current":517,"attempts":[[517,{"rings":[`
  + `{"center":{"x":85,"y":-339},"dancers":10},{"center":{"x":-87,"y":461},"dancers":11},`
  + `{"center":{"x":284,"y":254},"dancers":7},{"center":{"x":560,"y":-600},"dancers":7},`
  + `{"center":{"x":-357,"y":148},"dancers":6},{"center":{"x":-291,"y":-253},"dancers":8},`
  + `{"center":{"x":-637,"y":-135},"dancers":5}],"dancers_moved":2,"hinted":[0]}]],"best":[[1,2]]}`

test "an attempt that an earlier release saved is taken up as it was left" {
  tab = open_blank_tab()
  tab.store(:local, "drum-tower", saved_encore)
  tab.visit("/")
  expect tab.is_visible("Dance 517") and counts(tab) == "10 11 7 7 6 8 5" and score(tab) == "54 2 7"
  expect center(tab, "iris") == (560, -600) and hint_labels(tab) == ["Poppy: 7"]
  tab.click("All dances")
  expect tab.is_visible("First Steps, 2 of 3 stars") and tab.is_visible("Encore 517, 0 of 3 stars")
}
