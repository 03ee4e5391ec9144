import test_tabs { css, open_tab }
import ./playing {
  advice, center, counts, drag, hold, is_near, ring, score, solve_first_dance, tap_rings,
}

with test_tabs

test "Undo takes back a whole drag or one dancer, with the score, and Redo repeats it" {
  tab = open_tab("/")
  expect tab.is_disabled("Undo") and tab.is_disabled("Redo") and tab.is_disabled("Start over")
  tap_rings(tab, "lupin poppy poppy")
  drag(tab, (428, 325), (450, -400))
  expect score(tab) == "28 2 2"
  tab.click("Undo")
  expect center(tab, "broom") == (428, 325) and counts(tab) == "11 6 11"
  tab.press("ctrl+z")
  expect counts(tab) == "10 7 11" and score(tab) == "28 1 2"
  tab.click("Redo")
  tab.press("ctrl+shift+z")
  expect counts(tab) == "11 6 11" and is_near(center(tab, "broom"), (450, -400))
}

test "a refused move isn't scored, and leaves nothing to undo" {
  tab = open_tab("/")
  tap_rings(tab, "lupin broom broom broom")
  expect score(tab) == "28 1 2"
  tab.click("Undo")
  expect counts(tab) == "9 8 11" and tab.is_disabled("Undo")
}

test "moving a ring about, by pointer or keyboard, costs no move and no star" {
  tab = open_tab("/")
  drag(tab, (428, 325), (500, 100))
  tab.press_in(ring("broom"), "down")
  tab.press("shift+left")
  expect is_near(center(tab, "broom"), (496, 140)) and score(tab) == "28 0 2"
  drag(tab, center(tab, "broom"), (428, 325))
  solve_first_dance(tab)
  expect score(tab) == "28 2 2" and tab.count(css(".advice .earned")) == 3
}

test "starting over can be undone" {
  tab = open_tab("/")
  tap_rings(tab, "lupin poppy")
  tab.click("Start over")
  expect counts(tab) == "9 8 11" and score(tab) == "28 0 2"
  tab.click("Undo")
  expect counts(tab) == "10 7 11"
}

test "Undo in the middle of a drag ends the drag" {
  tab = open_tab("/")
  tap_rings(tab, "lupin poppy")
  hold(tab, (648, 325), (-416, 400))
  tab.press("ctrl+z")
  tab.pointer_up()
  expect counts(tab) == "9 8 11"
}

test "each hint chalks one more ring, and following them solves the dance" {
  tab = open_tab("/")
  tab.click("Hint")
  expect tab.texts(css(".chalk text")) == ["Poppy: 10"]
  tab.click("Hint")
  tab.click("Hint")
  expect tab.texts(css(".chalk text")) == ["Poppy: 10", "Lupin: 9", "Broom: 9"]
  expect tab.attribute(css(".chalk.troupe-broom"), "transform") == "translate(-84 -429)"
  expect tab.is_disabled("Hint")
  solve_first_dance(tab)
  expect advice(tab) == "You moved 2 dancers, right on par, and took 3 hints."
  expect tab.count(css(".advice .earned")) == 2 and tab.count(css(".chalk")) == 0
}

test "a hint still counts after starting over, but not once the dance has been solved" {
  tab = open_tab("/")
  tab.click("Hint")
  tap_rings(tab, "lupin poppy")
  tab.click("Start over")
  tap_rings(tab, "lupin poppy lupin poppy lupin poppy")
  solve_first_dance(tab)
  expect advice(tab) == "You moved 4 dancers, 2 over par, and took 1 hint."
  expect tab.count(css(".advice .earned")) == 1

  tab.click("Start over")
  expect tab.is_disabled("Undo")
  solve_first_dance(tab)
  expect advice(tab) == "You moved 2 dancers, right on par, and took no hints."
  expect tab.count(css(".advice .earned")) == 3
}
