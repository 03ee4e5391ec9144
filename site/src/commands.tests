import test_tabs { BrowserTab, css, open_tab }
import ./playing {
  advice, center, choose, counts, drag, hint_labels, hints, hold, is_near, ring, score,
  solve_first_dance, stars, tap_rings,
}

with test_tabs

test "Undo takes back a whole drag or one dancer, with the score, and Redo repeats it" {
  tab = open_tab("/")
  expect tab.is_disabled("Undo") and tab.is_disabled("Redo") and tab.is_disabled("Start over")
  tap_rings(tab, "lupin poppy poppy")
  drag(tab, (428, 325), (450, -400))
  expect score(tab) == "28 2 2"
  tab.click("Undo")
  expect center(tab, "broom") == (428, 325) and counts(tab) == "11 6 11"
  tab.press("ctrl+z")
  expect counts(tab) == "10 7 11" and score(tab) == "28 1 2"
  tab.click("Redo")
  tab.press("ctrl+shift+z")
  expect counts(tab) == "11 6 11" and is_near(center(tab, "broom"), (450, -400))
}

test "a refused move isn't scored, and leaves nothing to undo" {
  tab = open_tab("/")
  tap_rings(tab, "lupin broom broom broom")
  expect score(tab) == "28 1 2"
  tab.click("Undo")
  expect counts(tab) == "9 8 11" and tab.is_disabled("Undo")
}

test "moving a ring about, by pointer or keyboard, costs no move and no star" {
  tab = open_tab("/")
  drag(tab, (428, 325), (500, 100))
  tab.press_in(ring("broom"), "down")
  tab.press("shift+left")
  expect is_near(center(tab, "broom"), (496, 140)) and score(tab) == "28 0 2"
  drag(tab, center(tab, "broom"), (428, 325))
  solve_first_dance(tab)
  expect score(tab) == "28 2 2" and stars(tab) == 3
}

test "starting over can be undone" {
  tab = open_tab("/")
  tap_rings(tab, "lupin poppy")
  tab.click("Start over")
  expect counts(tab) == "9 8 11" and score(tab) == "28 0 2"
  tab.click("Undo")
  expect counts(tab) == "10 7 11"
}

test "Undo in the middle of a drag ends the drag" {
  tab = open_tab("/")
  tap_rings(tab, "lupin poppy")
  hold(tab, (648, 325), (-416, 400))
  tab.press("ctrl+z")
  tab.pointer_up()
  expect counts(tab) == "9 8 11"
}

test "each hint chalks one more ring, and following them solves the dance" {
  tab = open_tab("/")
  tab.click("Hint")
  expect hint_labels(tab) == ["Poppy: 10"]
  tab.click("Hint")
  tab.click("Hint")
  expect hint_labels(tab) == ["Poppy: 10", "Lupin: 9", "Broom: 9"]
  expect tab.attribute(css(".chalk.troupe-broom"), "transform") == "translate(-84 -429)"
  expect tab.is_disabled("Hint")
  solve_first_dance(tab)
  expect advice(tab) == "You moved 2 dancers, right on par, and took 3 hints."
  expect stars(tab) == 2 and hints(tab) == 0
}

test "a hint still counts after starting over, but not once the dance has been solved" {
  tab = open_tab("/")
  tab.click("Hint")
  tap_rings(tab, "lupin poppy")
  tab.click("Start over")
  tap_rings(tab, "lupin poppy lupin poppy lupin poppy")
  solve_first_dance(tab)
  expect advice(tab) == "You moved 4 dancers, 2 over par, and took 1 hint."
  expect stars(tab) == 1

  tab.click("Start over")
  expect tab.is_enabled("Undo")
  solve_first_dance(tab)
  expect advice(tab) == "You moved 2 dancers, right on par, and took no hints."
  expect stars(tab) == 3
}

// The counts, Broom's place, the score, the verdict and the stars.
fn win_shown(tab: BrowserTab) -> (Text, (Int, Int), Text, Text, Int) {
  (counts(tab), center(tab, "broom"), score(tab), advice(tab), stars(tab))
}

test "Undo brings back a win that was started over, with its hint" {
  tab = open_tab("/")
  tab.click("Hint")
  solve_first_dance(tab)
  verdict = "You moved 2 dancers, right on par, and took 1 hint."
  win = ("10 9 9", center(tab, "broom"), "28 2 2", verdict, 2)
  tab.click("Start over")
  expect counts(tab) == "9 8 11" and score(tab) == "28 0 2" and hints(tab) == 0
  tab.click("Undo")
  expect win_shown(tab) == win
  tab.reload()
  expect win_shown(tab) == win
  tab.click("All dances")
  expect tab.is_visible("First Steps, 2 of 3 stars")
}

test "a hint in the fresh attempt doesn't count against the win before it" {
  tab = open_tab("/")
  solve_first_dance(tab)
  verdict = "You moved 2 dancers, right on par, and took no hints."
  win = ("10 9 9", center(tab, "broom"), "28 2 2", verdict, 3)
  tab.click("Start over")
  tab.click("Hint")
  tap_rings(tab, "lupin poppy")
  expect counts(tab) == "10 7 11"
  tab.click("Undo")
  expect counts(tab) == "9 8 11" and hints(tab) == 1
  tab.click("Undo")
  expect win_shown(tab) == win

  // A won square offers no Undo or Redo.
  expect not tab.is_visible("Undo") and not tab.is_visible("Redo")
  for key in ["ctrl+z", "ctrl+shift+z"] {
    tab.press_in(ring("broom"), key)
    expect win_shown(tab) == win
  }
}

test "Undo leads through a second Start over to the latest win, as often as it's left" {
  tab = open_tab("/")
  solve_first_dance(tab)
  tab.click("Start over")
  tab.click("Hint")
  tap_rings(tab, "lupin poppy lupin poppy lupin poppy")
  solve_first_dance(tab)
  win = win_shown(tab)
  expect win.4 == 1
  for _ in 0..2 {
    tab.click("Start over")
    expect tab.is_disabled("Redo")
    tap_rings(tab, "lupin poppy")
    tab.click("Start over")
    for left in ["10 7 11", "9 8 11", "10 9 9"] {
      tab.press("ctrl+z")
      expect counts(tab) == left
    }

    expect win_shown(tab) == win
  }
}

test "a reload, another dance or another tab's move ends the way back to a win" {
  tab = open_tab("/")
  for ending in ["reload", "another dance", "another tab"] {
    solve_first_dance(tab)
    tab.click("Start over")
    expect tab.is_enabled("Undo")
    match ending {
      "reload" => tab.reload()
      "another dance" => for title in ["The Garland, 0 of 3 stars", "First Steps, 3 of 3 stars"] {
        choose(tab, title)
        expect tab.is_disabled("Undo")
      }
      else => tap_rings(open_tab("/"), "lupin poppy")
    }

    expect tab.is_disabled("Undo")
  }
}

test "another tab's hint leaves the way back to a win, and that tab sees it return" {
  (tab, twin) = (open_tab("/"), open_tab("/"))
  solve_first_dance(tab)
  win = win_shown(tab)
  tab.click("Start over")
  twin.click("Hint")
  expect hints(tab) == 1
  tab.click("Undo")
  expect win.4 == 3 and win_shown(tab) == win and win_shown(twin) == win
}
