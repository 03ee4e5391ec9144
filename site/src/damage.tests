// What the page makes of a damaged save. progress.tests and draft.tests try each part of one.
import test_tabs { css, open_blank_tab, open_tab }
import ./playing {
  counts, hints, july, june, ring, solve_first_dance, solve_june, stars, tap_rings,
}
import ./storing { june_key, stored_june }

with test_tabs

test "a saved square with a dancer too many is thrown out" {
  tab = open_tab("/")
  tap_rings(tab, "lupin poppy")
  text = tab.stored(:local, "drum-tower") else panic("nothing was saved")
  expect text.contains(`"dancers":7`)
  tab.store(:local, "drum-tower", text.replace(`"dancers":7`, `"dancers":8`))
  tab.reload()
  expect counts(tab) == "9 8 11"
}

test "an impossible ring in one dance's save costs only that attempt" {
  tab = open_tab("/")
  solve_first_dance(tab)
  tab.click("Next dance")
  tab.click("Hint")
  text = tab.stored(:local, "drum-tower") else panic("nothing was saved")
  expect text.contains(`"dancers":6`)
  tab.store(:local, "drum-tower", text.replace(`"dancers":6`, `"dancers":13`), is_heard: false)
  tab.reload()
  expect counts(tab) == "9 9 10 6" and hints(tab) == 0
  tab.click("Hint")
  tab.reload()
  tab.click("All dances")
  expect tab.is_visible("First Steps, 3 of 3 stars")
  tab.click("First Steps, 3 of 3 stars")
  expect tab.is_visible("The whole square turns!") and counts(tab) == "10 9 9"
}

test "a save that couldn't be read in full is kept beside the next one" {
  tab = open_tab("/")
  for (damaged, copy_key) in [
    (`{"curr`, "drum-tower.unread"),
    (`{"attempts":[[2,7]]}`, "drum-tower.replaced"),
  ] {
    tab.store(:local, "drum-tower", damaged)
    for _ in 0..2 { tab.click("Hint") }
    expect tab.stored(:local, copy_key) == damaged
  }
}

test "damage to a homemade dance's save costs only the damaged part" {
  set_time_limit(2m)
  tab = open_tab("/")
  solve_first_dance(tab)
  for link in [july(), june()] {
    tab.visit(link)
    solve_june(tab)
  }

  key = june_key()
  intact = tab.stored(:local, key) else panic("it isn't saved")
  cases = [
    (intact.replace(`"dancers":7`, `"dancers":13`), "5 7 7 9 7 7", 3),
    (intact.replace(`"dancers":7`, `"dancers":8`), "5 7 7 9 7 7", 3),
    (
      intact.replace(`"best":3`, `"best":4`).replace(`"hinted":[]`, `"hinted":[0]`),
      "7 7 7 7 7 7",
      2,
    ),
    (intact.replace(`"arrival":2`, `"arrival":-1`), "7 7 7 7 7 7", 3),
    (intact.first_bytes(100), "5 7 7 9 7 7", 0),
  ]
  for (damaged, square, best) in cases {
    expect damaged != intact
    tab.store(:local, key, damaged, is_heard: false)
    tab.visit(june())
    expect counts(tab) == square and stored_june(tab).best == best
    for other in [july(), "/?dance=1"] {
      tab.visit(other)
      expect stars(tab) == 3
    }
  }
}

test "a dance whose arrival is damaged doesn't stop a new one from being saved" {
  tab = open_tab(july())
  for arrival in ["9007199254740991", "72057594037927935", "72057594037927936"] {
    tab.store(:local, june_key(title: "Six for July"), "\{\"arrival\":{arrival}}")
    tab.store(:local, june_key(), none)
    tab.visit(june())
    solve_june(tab)
    expect stored_june(tab).best == 3
  }
}

test "a damaged draft costs no dance anything" {
  tab = open_tab("/")
  solve_first_dance(tab)
  tab.store(:local, "drum-tower-draft", `{"square":{"stat`)
  tab.visit("/?workshop")
  tab.click("Add a ring")
  tab.visit("/")
  expect stars(tab) == 3
}

test "a draft that can't be read starts afresh, and is kept beside the next one" {
  damaged = `{"square":{"stat`
  tab = open_blank_tab()
  tab.store(:local, "drum-tower-draft", damaged)
  tab.visit("/?workshop")
  expect tab.count(css(".ring")) == 0
  for _ in 0..2 { tab.click("Add a ring") }
  tab.reload()
  expect counts(tab) == "7 7" and tab.stored(:local, "drum-tower-draft.unread") == damaged
}
