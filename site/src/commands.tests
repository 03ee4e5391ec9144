import test_tabs { css, open_tab }
import ./playing {
  advice, center, counts, drag, hint_labels, hints, is_near, ring, score, solve_first_dance, stars,
  tap_rings,
}

with test_tabs

test "moving a ring about, by pointer or keyboard, costs no move and no star" {
  tab = open_tab("/")
  drag(tab, (428, 325), (500, 100))
  tab.press_in(ring("broom"), "down")
  tab.press("shift+left")
  expect is_near(center(tab, "broom"), (496, 140)) and score(tab) == "28 0 2"
  drag(tab, center(tab, "broom"), (428, 325))
  solve_first_dance(tab)
  expect score(tab) == "28 2 2" and stars(tab) == 3
}

test "each hint chalks one more ring, and following them solves the dance" {
  tab = open_tab("/")
  tab.click("Hint")
  expect hint_labels(tab) == ["Poppy: 10"]
  tab.click("Hint")
  tab.click("Hint")
  expect hint_labels(tab) == ["Poppy: 10", "Lupin: 9", "Broom: 9"]
  expect tab.attribute(css(".chalk.troupe-broom"), "transform") == "translate(-84 -429)"
  expect tab.is_disabled("Hint")
  solve_first_dance(tab)
  expect advice(tab) == "You moved 2 dancers, right on par, and took 3 hints."
  expect stars(tab) == 2 and hints(tab) == 0
}

test "a hint still counts after starting over, but not once the dance has been solved" {
  tab = open_tab("/")
  tab.click("Hint")
  tap_rings(tab, "lupin poppy")
  tab.click("Start over")
  tap_rings(tab, "lupin poppy lupin poppy lupin poppy")
  solve_first_dance(tab)
  expect advice(tab) == "You moved 4 dancers, 2 over par, and took 1 hint."
  expect stars(tab) == 1

  tab.click("Start over")
  expect tab.is_enabled("Undo")
  solve_first_dance(tab)
  expect advice(tab) == "You moved 2 dancers, right on par, and took no hints."
  expect stars(tab) == 3
}
