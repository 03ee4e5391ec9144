// A dance's Undo and Redo. The draft's are in arranging.tests and workshop.tests.
import json
import random
import test_tabs { BrowserTab, css, open_tab }
import ./keepsake { Attempt, Keepsake }
import ./moves { Move, make_move, random_move, shown }
import ./playing {
  advice, center, choose, counts, drag, hints, hold, is_near, june, ring, score, send,
  solve_first_dance, solve_june, stars, tap_rings,
}
import ./program
import ./progress { Progress }

with test_tabs

test "Undo takes back a whole drag or one dancer, with the score, and Redo repeats it" {
  tab = open_tab("/")
  expect tab.is_disabled("Undo") and tab.is_disabled("Redo") and tab.is_disabled("Start over")
  tap_rings(tab, "lupin poppy poppy")
  drag(tab, (428, 325), (450, -400))
  expect score(tab) == "28 2 2"
  tab.click("Undo")
  expect center(tab, "broom") == (428, 325) and counts(tab) == "11 6 11"
  tab.press("ctrl+z")
  expect counts(tab) == "10 7 11" and score(tab) == "28 1 2"
  tab.click("Redo")
  tab.press("ctrl+shift+z")
  expect counts(tab) == "11 6 11" and is_near(center(tab, "broom"), (450, -400))
}

test "a refused move isn't scored, and leaves nothing to undo" {
  tab = open_tab("/")
  tap_rings(tab, "lupin broom broom broom")
  expect score(tab) == "28 1 2"
  tab.click("Undo")
  expect counts(tab) == "9 8 11" and tab.is_disabled("Undo")
}

test "starting over can be undone" {
  tab = open_tab("/")
  tap_rings(tab, "lupin poppy")
  tab.click("Start over")
  expect counts(tab) == "9 8 11" and score(tab) == "28 0 2"
  tab.click("Undo")
  expect counts(tab) == "10 7 11"
}

test "Undo in the middle of a drag ends the drag" {
  tab = open_tab("/")
  tap_rings(tab, "lupin poppy")
  hold(tab, (648, 325), (-416, 400))
  tab.press("ctrl+z")
  tab.pointer_up()
  expect counts(tab) == "9 8 11"
}

test "what's undone stays undone after a reload" {
  tab = open_tab("/")
  tap_rings(tab, "lupin poppy poppy")
  tab.click("Undo")
  tab.reload()
  expect counts(tab) == "10 7 11"
}

test "Redo and starting over are saved too" {
  tab = open_tab("/")
  tap_rings(tab, "lupin poppy poppy")
  tab.click("Undo")
  tab.click("Redo")
  tab.reload()
  expect counts(tab) == "11 6 11" and score(tab) == "28 2 2"
  tab.click("Start over")
  tab.reload()
  expect counts(tab) == "9 8 11" and score(tab) == "28 0 2"
}

test "Undo and Redo can't bring one dance's square into another" {
  tab = open_tab("/")
  tap_rings(tab, "lupin poppy poppy")
  tab.click("Undo")
  expect tab.is_enabled("Undo") and tab.is_enabled("Redo")
  choose(tab, "The Garland, 0 of 3 stars")
  expect tab.is_disabled("Undo") and tab.is_disabled("Redo")
  tab.press("ctrl+z")
  expect tab.count(css(".ring")) == 6
}

// None of these is a move, or leads to another dance.
const asides: List<List<Text>> = [
  ["All dances", css(".tile[aria-current=true]")],
  ["All dances", "Close"],
  ["How to play", "Close"],
  ["Sound"],
  ["Rename", "Save"],
  ["Rename", "Cancel"],
]

test "whatever else is done between moves, Undo and Redo go on as if it hadn't been" {
  set_time_limit(8m)
  var rng = random.new(1)
  for link in ["/?dance=1", "/?dance=517", june()] {
    (tab, steady) = (open_tab(link), open_tab(link, browser: "phone"))

    // An encore is listed only while it has been played.
    for either in [tab, steady] { either.click("Hint") }
    for turn in 0..2 * asides.size {
      move = random_move(edit rng)
      is_blocked = move is :press(button) and steady.is_disabled(button)
      if not is_blocked {
        for either in [tab, steady] { make_move(either, move) }
      }

      aside = asides[turn % asides.size]
      if not tab.is_visible(aside[0]) { continue }
      for target in aside { tab.click(target) }
      expect shown(tab) == shown(steady)
      for tool in ["Undo", "Redo"] { expect tab.is_enabled(tool) == steady.is_enabled(tool) }
    }

    for either in [tab, steady] { either.close() }
  }
}

test "a numbered dance's own tile keeps its Undo and Redo, and another dance's ends them" {
  tab = open_tab("/")
  for taker in ["poppy", "lupin"] { send(tab, "broom", taker) }
  tab.click("Undo")
  choose(tab, "First Steps, 0 of 3 stars")
  expect counts(tab) == "10 8 10" and tab.is_enabled("Redo")
  tab.click("Redo")
  expect counts(tab) == "10 9 9"
  for _ in 0..2 { tab.click("Undo") }
  expect counts(tab) == "9 8 11"
  tab.click("Redo")
  for title in ["The Go-Between", "First Steps"] { choose(tab, "{title}, 0 of 3 stars") }
  expect counts(tab) == "10 8 10" and tab.is_disabled("Undo") and tab.is_disabled("Redo")
}

test "a homemade dance's own tile just closes the list, and Undo still brings back its win" {
  tab = open_tab(june())
  solve_june(tab)
  tab.click("Start over")
  choose(tab, "Six for June, 3 of 3 stars")
  expect not tab.is_visible("The program") and tab.is_enabled("Undo")
  tab.click("Undo")
  expect stars(tab) == 3 and tab.is_visible("Remix")
}

// The counts, Broom's place, the score, the verdict and the stars.
fn win_shown(tab: BrowserTab) -> (Text, (Int, Int), Text, Text, Int) {
  (counts(tab), center(tab, "broom"), score(tab), advice(tab), stars(tab))
}

test "Undo brings back a win that was started over, with its hint" {
  tab = open_tab("/")
  tab.click("Hint")
  solve_first_dance(tab)
  verdict = "You moved 2 dancers, right on par, and took 1 hint."
  win = ("10 9 9", center(tab, "broom"), "28 2 2", verdict, 2)
  tab.click("Start over")
  expect counts(tab) == "9 8 11" and score(tab) == "28 0 2" and hints(tab) == 0
  tab.click("Undo")
  expect win_shown(tab) == win
  tab.reload()
  expect win_shown(tab) == win
  tab.click("All dances")
  expect tab.is_visible("First Steps, 2 of 3 stars")
}

test "a hint in the fresh attempt doesn't count against the win before it" {
  tab = open_tab("/")
  solve_first_dance(tab)
  verdict = "You moved 2 dancers, right on par, and took no hints."
  win = ("10 9 9", center(tab, "broom"), "28 2 2", verdict, 3)
  tab.click("Start over")
  tab.click("Hint")
  tap_rings(tab, "lupin poppy")
  expect counts(tab) == "10 7 11"
  tab.click("Undo")
  expect counts(tab) == "9 8 11" and hints(tab) == 1
  tab.click("Undo")
  expect win_shown(tab) == win

  // A won square offers no Undo or Redo.
  expect not tab.is_visible("Undo") and not tab.is_visible("Redo")
  for key in ["ctrl+z", "ctrl+shift+z"] {
    tab.press_in(ring("broom"), key)
    expect win_shown(tab) == win
  }
}

test "Undo leads through a second Start over to the latest win, as often as it's left" {
  tab = open_tab("/")
  solve_first_dance(tab)
  tab.click("Start over")
  tab.click("Hint")
  tap_rings(tab, "lupin poppy lupin poppy lupin poppy")
  solve_first_dance(tab)
  win = win_shown(tab)
  expect win.4 == 1
  for _ in 0..2 {
    tab.click("Start over")
    expect tab.is_disabled("Redo")
    tap_rings(tab, "lupin poppy")
    tab.click("Start over")
    for left in ["10 7 11", "9 8 11", "10 9 9"] {
      tab.press("ctrl+z")
      expect counts(tab) == left
    }

    expect win_shown(tab) == win
  }
}

test "a reload, another dance or another tab's move ends the way back to a win" {
  tab = open_tab("/")
  for ending in ["reload", "another dance", "another tab"] {
    solve_first_dance(tab)
    tab.click("Start over")
    expect tab.is_enabled("Undo")
    match ending {
      "reload" => tab.reload()
      "another dance" => for title in ["The Garland, 0 of 3 stars", "First Steps, 3 of 3 stars"] {
        choose(tab, title)
        expect tab.is_disabled("Undo")
      }
      else => tap_rings(open_tab("/"), "lupin poppy")
    }

    expect tab.is_disabled("Undo")
  }
}

test "another tab's hint leaves the way back to a win, and that tab sees it return" {
  (tab, twin) = (open_tab("/"), open_tab("/"))
  solve_first_dance(tab)
  win = win_shown(tab)
  tab.click("Start over")
  twin.click("Hint")
  expect hints(tab) == 1
  tab.click("Undo")
  expect win.4 == 3 and win_shown(tab) == win and win_shown(twin) == win
}

// Another tab plays the fourth dance, and this one hears of it only as it next saves.
fn miss_a_save(tab: BrowserTab) {
  var latest = Progress.from_save(tab.stored(:local, "drum-tower") else "") else panic("no save")
  attempt = Attempt { rings: program.puzzle(4).start, dancers_moved: 0, hinted: [0] }
  latest.record(4, Keepsake { attempt })
  tab.store(:local, "drum-tower", json.encode(latest), is_heard: false)
}

test "a save of another dance that's heard of late doesn't end the way back to a win" {
  tab = open_tab("/")
  solve_first_dance(tab)
  path: List<Move> = [
    :press("Start over"), :send_by_taps("lupin", "poppy"), :nudge_broom("up"), :press("Hint"),
    :press("Undo"), :press("Redo"), :press("Undo"), :press("Undo"), :press("Undo"),
  ]
  for move in path {
    miss_a_save(tab)
    make_move(tab, move)
    expect tab.is_visible("Next dance") or tab.is_enabled("Undo")
  }

  expect counts(tab) == "10 9 9" and stars(tab) == 3
}
