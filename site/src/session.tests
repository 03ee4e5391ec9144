import json
import random
import test_tabs { BrowserTab, css, open_blank_tab, open_tab }
import ./moves { Move, make_move, random_move, shown }
import ./playing {
  center, choose, counts, drag, heading, hint_labels, hints, hold, is_near, june, score,
  solve_first_dance, stars, tap_rings,
}
import ./progress { Progress }

with test_tabs

test "a half-arranged square survives a reload, and a visit to another dance" {
  tab = open_tab("/")
  tap_rings(tab, "lupin poppy")
  drag(tab, (428, 325), (450, -400))
  tab.click("Hint")
  tab.reload()
  choose(tab, "The Garland, 0 of 3 stars")
  expect tab.count(css(".ring")) == 6 and hints(tab) == 0 and tab.is_disabled("Undo")
  choose(tab, "First Steps, 0 of 3 stars")
  expect counts(tab) == "10 7 11" and score(tab) == "28 1 2" and hints(tab) == 1
  expect is_near(center(tab, "broom"), (450, -400))
}

test "Next dance goes on, and the page comes back to it" {
  tab = open_tab("/")
  solve_first_dance(tab)
  tab.click("Next dance")
  expect tab.address() == "/?dance=2" and tab.count(css(".evening")) == 0
  tab.visit("/")
  expect heading(tab) == "The Go-Between"
}

test "the program keeps the best stars" {
  tab = open_tab("/")
  solve_first_dance(tab)
  tab.click("Start over")
  tab.click("Hint")
  solve_first_dance(tab)
  tab.click("All dances")
  expect tab.is_visible("First Steps, 3 of 3 stars") and tab.count(css(".tile .earned")) == 3
}

test "a giver from one dance is forgotten in the next" {
  tab = open_tab("/?dance=8")
  tab.press_in(playing.ring("sage"), "enter")
  expect tab.count(css(".giver")) == 1
  choose(tab, "First Steps, 0 of 3 stars")
  tap_rings(tab, "poppy")
  expect counts(tab) == "9 8 11"
}

test "an encore's address gives a friend the same square" {
  tab = open_tab("/")
  choose(tab, "Random encore")
  friend = open_tab(tab.address(), browser: "phone")
  expect heading(friend) == "Encore"
  expect counts(friend) == counts(tab) and center(friend, "poppy") == center(tab, "poppy")
}

test "an encore that the page came back to can be shared by its address" {
  tab = open_tab("/?dance=517")
  tab.click("Hint")
  tab.visit("/")
  expect tab.is_visible("Dance 517") and tab.address() == "/?dance=517"
}

test "however a dance was reached, its address gives a newcomer the same one" {
  set_time_limit(2m)
  (tab, newcomer) = (open_blank_tab(), open_blank_tab(browser: "phone"))
  for last_played in [1, 5, 517] {
    tab.visit("/?dance={last_played}")
    tab.click("Hint")
    for address in ["/", "/?dance=3", "/?dance=10000", "/?dance=waltz", "/?from=a-friend"] {
      tab.visit(address)
      newcomer.visit(tab.address())
      expect newcomer.texts(css("hgroup p")) == tab.texts(css("hgroup p"))
    }
  }
}

test "an address with no such dance opens the usual one" {
  for dance in ["0", "10000", "waltz"] {
    expect heading(open_tab("/?dance={dance}")) == "First Steps"
  }
}

test "two tabs on different dances keep each other's work" {
  (first, second) = (open_tab("/?dance=1"), open_tab("/?dance=4"))
  second.click("Hint")
  tap_rings(first, "lupin poppy")
  second.click("Hint")
  first.reload()
  second.reload()
  expect counts(first) == "10 7 11" and hints(second) == 2
}

test "a hint in one tab doesn't erase the moves that were made in another" {
  (first, second) = (open_tab("/"), open_tab("/"))
  tap_rings(first, "lupin poppy poppy")
  second.click("Hint")
  first.reload()
  expect counts(first) == "11 6 11" and hints(first) == 1
}

test "playing a dance in two tabs comes to the same as playing it in one" {
  set_time_limit(4m)
  tabs = [open_tab("/"), open_tab("/")]
  alone = open_tab("/", browser: "phone")
  var rng = random.new(1)
  for _ in 0..60 {
    (tab, move) = (tabs[rng.below(2)], random_move(edit rng))
    if move is :press(button) and tab.is_disabled(button) { continue }
    make_move(tab, move)
    make_move(alone, move)
    for either in tabs { expect shown(either) == shown(alone) }
  }

  expect shown(open_tab("/")) == shown(alone)
}

// None of these is a move, or leads to another dance.
const asides: List<List<Text>> = [
  ["All dances", css(".tile[aria-current=true]")],
  ["All dances", "Close"],
  ["How to play", "Close"],
  ["Sound"],
  ["Rename", "Save"],
  ["Rename", "Cancel"],
]

test "whatever else is done between moves, Undo and Redo go on as if it hadn't been" {
  set_time_limit(8m)
  var rng = random.new(1)
  for link in ["/?dance=1", "/?dance=517", june()] {
    (tab, steady) = (open_tab(link), open_tab(link, browser: "phone"))

    // An encore is listed only while it has been played.
    for either in [tab, steady] { either.click("Hint") }
    for turn in 0..2 * asides.size {
      move = random_move(edit rng)
      is_blocked = move is :press(button) and steady.is_disabled(button)
      if not is_blocked {
        for either in [tab, steady] { make_move(either, move) }
      }

      aside = asides[turn % asides.size]
      if not tab.is_visible(aside[0]) { continue }
      for target in aside { tab.click(target) }
      expect shown(tab) == shown(steady)
      for tool in ["Undo", "Redo"] { expect tab.is_enabled(tool) == steady.is_enabled(tool) }
    }

    for either in [tab, steady] { either.close() }
  }
}

test "another tab ends this one's drag and its Undo only by changing the same square" {
  (tab, twin, other) = (open_tab("/?dance=1"), open_tab("/?dance=1"), open_tab("/?dance=4"))
  tap_rings(tab, "lupin poppy")
  hold(tab, (428, 325), (450, -400))
  tap_rings(other, "lupin poppy")
  twin.click("Hint")
  expect tab.is_enabled("Undo") and is_near(center(tab, "broom"), (450, -400))
  tap_rings(twin, "lupin poppy")
  tab.pointer_up()
  expect tab.is_disabled("Undo") and center(tab, "broom") == (428, 325)
}

test "a saved square with a dancer too many is thrown out" {
  tab = open_tab("/")
  tap_rings(tab, "lupin poppy")
  text = tab.stored(:local, "drum-tower") else panic("nothing was saved")
  expect text.contains(`"dancers":7`)
  tab.store(:local, "drum-tower", text.replace(`"dancers":7`, `"dancers":8`))
  tab.reload()
  expect counts(tab) == "9 8 11"
}

test "what's undone stays undone after a reload" {
  tab = open_tab("/")
  tap_rings(tab, "lupin poppy poppy")
  tab.click("Undo")
  tab.reload()
  expect counts(tab) == "10 7 11"
}

test "Redo and starting over are saved too" {
  tab = open_tab("/")
  tap_rings(tab, "lupin poppy poppy")
  tab.click("Undo")
  tab.click("Redo")
  tab.reload()
  expect counts(tab) == "11 6 11" and score(tab) == "28 2 2"
  tab.click("Start over")
  tab.reload()
  expect counts(tab) == "9 8 11" and score(tab) == "28 0 2"
}

test "Undo and Redo can't bring one dance's square into another" {
  tab = open_tab("/")
  tap_rings(tab, "lupin poppy poppy")
  tab.click("Undo")
  expect tab.is_enabled("Undo") and tab.is_enabled("Redo")
  choose(tab, "The Garland, 0 of 3 stars")
  expect tab.is_disabled("Undo") and tab.is_disabled("Redo")
  tab.press("ctrl+z")
  expect tab.count(css(".ring")) == 6
}

test "the program is given just the stars that were earned, and a reload forgives no hint" {
  tab = open_tab("/")
  tab.click("Hint")
  tab.reload()
  solve_first_dance(tab)
  tab.reload()
  expect stars(tab) == 2
  tab.click("All dances")
  expect tab.is_visible("First Steps, 2 of 3 stars") and tab.count(css(".tile .earned")) == 2
}

test "a tab that's behind doesn't take away the stars that another has earned" {
  (winner, straggler) = (open_tab("/", browser: "phone"), open_tab("/"))
  solve_first_dance(winner)

  // A tab is behind only if it hasn't heard of a save.
  straggler.store(:local, "drum-tower", winner.stored(:local, "drum-tower"), is_heard: false)
  tap_rings(straggler, "lupin poppy")
  expect counts(straggler) == "10 7 11"
  straggler.reload()
  expect counts(straggler) == "10 7 11"
  straggler.click("All dances")
  expect straggler.is_visible("First Steps, 3 of 3 stars")
}

test "the program pictures a solution only once the dance has been solved" {
  tab = open_tab("/")
  broom = css("li:first-child .tile .troupe-broom")
  tab.click("All dances")
  expect tab.attribute(broom, "cx") == "428"
  tab.click("Close")
  solve_first_dance(tab)
  tab.click("All dances")
  expect tab.attribute(broom, "cx") == "-84"
}

// Encore 517 as the first release saved it, after a hint, two dancers from Poppy to Lupin, and a
// drag of Iris. The page's own code, in JavaScript, has to make the square that this fits.
const saved_encore = `{"current":517,"attempts":[[517,{"rings":[`
  + `{"center":{"x":85,"y":-339},"dancers":10},{"center":{"x":-87,"y":461},"dancers":11},`
  + `{"center":{"x":284,"y":254},"dancers":7},{"center":{"x":560,"y":-600},"dancers":7},`
  + `{"center":{"x":-357,"y":148},"dancers":6},{"center":{"x":-291,"y":-253},"dancers":8},`
  + `{"center":{"x":-637,"y":-135},"dancers":5}],"dancers_moved":2,"hinted":[0]}]],"best":[[1,2]]}`

test "an attempt that an earlier release saved is taken up as it was left" {
  tab = open_blank_tab()
  tab.store(:local, "drum-tower", saved_encore)
  tab.visit("/")
  expect tab.is_visible("Dance 517") and counts(tab) == "10 11 7 7 6 8 5" and score(tab) == "54 2 7"
  expect center(tab, "iris") == (560, -600) and hint_labels(tab) == ["Poppy: 7"]
  tab.click("All dances")
  expect tab.is_visible("First Steps, 2 of 3 stars") and tab.is_visible("Encore 517, 0 of 3 stars")
}

test "a link that was shared earlier opens its square, whichever dance was being played" {
  tab = open_tab("/")
  tap_rings(tab, "lupin poppy")
  tab.visit("/?dance=517")
  expect counts(tab) == "12 9 7 7 6 8 5" and score(tab) == "54 0 7"
  expect center(tab, "poppy") == (85, -339) and center(tab, "sage") == (-637, -135)
}

test "an impossible ring in one dance's save costs only that attempt" {
  tab = open_tab("/")
  solve_first_dance(tab)
  tab.click("Next dance")
  tab.click("Hint")
  text = tab.stored(:local, "drum-tower") else panic("nothing was saved")
  expect text.contains(`"dancers":6`)
  tab.store(:local, "drum-tower", text.replace(`"dancers":6`, `"dancers":13`), is_heard: false)
  tab.reload()
  expect counts(tab) == "9 9 10 6" and hints(tab) == 0
  tab.click("Hint")
  tab.reload()
  tab.click("All dances")
  expect tab.is_visible("First Steps, 3 of 3 stars")
  tab.click("First Steps, 3 of 3 stars")
  expect tab.is_visible("The whole square turns!") and counts(tab) == "10 9 9"
}

// Another tab plays the fourth dance, and this one hears of it only as it next saves.
fn miss_a_save(tab: BrowserTab) {
  var latest = Progress.from_save(tab.stored(:local, "drum-tower") else "") else panic("no save")
  latest.record(4, Attempt { rings: program.puzzle(4).start, dancers_moved: 0, hinted: [0] }, 0)
  tab.store(:local, "drum-tower", json.encode(latest), is_heard: false)
}

test "a save of another dance that's heard of late doesn't end the way back to a win" {
  tab = open_tab("/")
  solve_first_dance(tab)
  path: List<Move> = [
    :press("Start over"), :send_by_taps("lupin", "poppy"), :nudge_broom("up"), :press("Hint"),
    :press("Undo"), :press("Redo"), :press("Undo"), :press("Undo"), :press("Undo"),
  ]
  for move in path {
    miss_a_save(tab)
    make_move(tab, move)
    expect tab.is_visible("Next dance") or tab.is_enabled("Undo")
  }

  expect counts(tab) == "10 9 9" and stars(tab) == 3
}
