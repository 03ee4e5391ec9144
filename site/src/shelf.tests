import test_tabs { BrowserTab, open_blank_tab, open_tab }
import ./playing {
  advice, choose, counts, heading, hint_labels, hints, june, score, solve_first_dance, solve_june,
  stars, tap_rings,
}
import ./samples { six_for_june }

with test_tabs

fn july() -> Text { june(title: "Six for July") }

test "an address opens its dance, which plays like any other" {
  tab = open_tab(june())
  expect heading(tab) == "Six for June" and tab.is_visible("Homemade dance")
  expect counts(tab) == "5 7 7 9 7 7" and score(tab) == "42 0 2"
  tab.click("Hint")
  expect hint_labels(tab) == ["Poppy: 7"]
  tap_rings(tab, "lupin broom")
  tab.click("Undo")
  solve_june(tab)
  expect stars(tab) == 2 and advice(tab) == "You moved 2 dancers, right on par, and took 1 hint."
  tab.visit("/?dance=3")
  tab.visit(june())
  expect stars(tab) == 2 and counts(tab) == "7 7 7 7 7 7"
  tab.click("Start over")
  tab.click("Undo")
  tab.click("Next dance")
  expect tab.is_visible("The program") and tab.address() == june()
}

test "the bare address resumes a homemade dance just if it was played last" {
  tab = open_tab("/?dance=4")
  tab.click("Hint")
  tab.visit(june())
  tap_rings(tab, "iris poppy")
  tab.visit("/")
  expect tab.address() == june() and counts(tab) == "6 7 7 8 7 7"
  tab.visit("/?dance=3")
  tab.click("Hint")
  tab.visit("/")
  expect tab.address() == "/?dance=3"
  tab.store(:local, last_played_key, "AEDA")
  tab.visit("/")
  expect heading(tab) == "First Steps"
}

test "two tabs share a homemade dance's attempt, and another dance leaves it alone" {
  (tab, twin, other, first) =
    (open_tab(june()), open_tab(june()), open_tab(july()), open_tab("/?dance=1"))
  tap_rings(tab, "iris poppy")
  expect counts(twin) == "6 7 7 8 7 7" and counts(other) == "5 7 7 9 7 7"
  tap_rings(other, "lupin broom")
  tap_rings(first, "lupin poppy")
  twin.click("Hint")
  expect tab.is_enabled("Undo") and hints(tab) == 1 and first.is_enabled("Undo")
  tap_rings(twin, "fern rose")
  expect tab.is_disabled("Undo") and counts(tab) == "6 7 7 8 6 8"
  for each_tab in [other, first] { each_tab.reload() }
  expect counts(other) == "5 6 8 9 7 7" and counts(first) == "10 7 11"
}

fn kept(tab: BrowserTab) -> Keepsake {
  Keepsake.from_save(tab.stored(:local, key_of(six_for_june())) else panic("it isn't saved"))
}

test "a tab that's behind doesn't take away a homemade dance's stars" {
  (winner, straggler) = (open_tab(june(), browser: "phone"), open_tab(june()))
  solve_june(winner)
  key = key_of(six_for_june())
  straggler.store(:local, key, winner.stored(:local, key), is_heard: false)
  tap_rings(straggler, "lupin broom")
  expect kept(straggler).best == 3 and counts(straggler) == "5 6 8 9 7 7"
}

test "damage to a homemade dance's save costs only the damaged part" {
  set_time_limit(2m)
  tab = open_tab("/")
  solve_first_dance(tab)
  for link in [july(), june()] {
    tab.visit(link)
    solve_june(tab)
  }

  key = key_of(six_for_june())
  intact = tab.stored(:local, key) else panic("it isn't saved")
  cases = [
    (intact.replace(`"dancers":7`, `"dancers":13`), "5 7 7 9 7 7", 3),
    (intact.replace(`"dancers":7`, `"dancers":8`), "5 7 7 9 7 7", 3),
    (
      intact.replace(`"best":3`, `"best":4`).replace(`"hinted":[]`, `"hinted":[0]`),
      "7 7 7 7 7 7",
      2,
    ),
    (intact.replace(`"arrival":2`, `"arrival":-1`), "7 7 7 7 7 7", 3),
    (intact.first_bytes(100), "5 7 7 9 7 7", 0),
  ]
  for (damaged, square, best) in cases {
    expect damaged != intact
    tab.store(:local, key, damaged, is_heard: false)
    tab.visit(june())
    expect counts(tab) == square and kept(tab).best == best
    for other in [july(), "/?dance=1"] {
      tab.visit(other)
      expect stars(tab) == 3
    }
  }
}

test "a dance whose arrival is damaged doesn't stop a new one from being saved" {
  tab = open_tab(july())
  for arrival in ["9007199254740991", "72057594037927935", "72057594037927936"] {
    tab.store(:local, key_of(six_for_june(title: "Six for July")), "\{\"arrival\":{arrival}}")
    tab.store(:local, key_of(six_for_june()), none)
    tab.visit(june())
    solve_june(tab)
    expect kept(tab).best == 3
  }
}

test "with no room to save, a homemade dance still plays, and says so" {
  warning = "This browser wouldn't save this dance, so keep its address."
  tab = open_blank_tab()
  tab.set_storage_full(true)
  tab.visit(june())
  tap_rings(tab, "iris poppy")
  tab.store(:local, prefix + "another", "")
  expect tab.is_visible(warning) and counts(tab) == "6 7 7 8 7 7"
  tab.set_storage_full(false)
  tap_rings(tab, "poppy")
  expect not tab.is_visible(warning) and kept(tab).best == 3
}

test "a tab that opened on a homemade dance goes on to follow a numbered one, and back" {
  (tab, twin) = (open_tab(june()), open_tab("/?dance=1"))
  choose(tab, "First Steps, 0 of 3 stars")
  tap_rings(twin, "lupin poppy")
  expect counts(tab) == "10 7 11"
  choose(twin, "Six for June, 0 of 3 stars")
  tab.visit(june())
  tap_rings(tab, "iris poppy")
  expect counts(twin) == "6 7 7 8 7 7"
}
