// What two tabs share while the browser has room. saving.tests has what they do when it hasn't.
import random
import test_tabs { open_tab }
import ./moves { make_move, random_move, shown }
import ./playing {
  center, choose, counts, drag, hints, hold, is_near, july, june, solve_first_dance, solve_june,
  stars, tap_rings,
}
import ./storing { june_key, stored_june }

with test_tabs

test "two tabs on different dances keep each other's work" {
  (first, second) = (open_tab("/?dance=1"), open_tab("/?dance=4"))
  second.click("Hint")
  tap_rings(first, "lupin poppy")
  second.click("Hint")
  first.reload()
  second.reload()
  expect counts(first) == "10 7 11" and hints(second) == 2
}

test "a hint in one tab doesn't erase the moves that were made in another" {
  (first, second) = (open_tab("/"), open_tab("/"))
  tap_rings(first, "lupin poppy poppy")
  second.click("Hint")
  first.reload()
  expect counts(first) == "11 6 11" and hints(first) == 1
}

test "playing a dance in two tabs comes to the same as playing it in one" {
  set_time_limit(4m)
  tabs = [open_tab("/"), open_tab("/")]
  alone = open_tab("/", browser: "phone")
  var rng = random.new(1)
  for _ in 0..60 {
    (tab, move) = (tabs[rng.below(2)], random_move(edit rng))
    if move is :press(button) and tab.is_disabled(button) { continue }
    make_move(tab, move)
    make_move(alone, move)
    for either in tabs { expect shown(either) == shown(alone) }
  }

  expect shown(open_tab("/")) == shown(alone)
}

test "another tab ends this one's drag and its Undo only by changing the same square" {
  (tab, twin, other) = (open_tab("/?dance=1"), open_tab("/?dance=1"), open_tab("/?dance=4"))
  tap_rings(tab, "lupin poppy")
  hold(tab, (428, 325), (450, -400))
  tap_rings(other, "lupin poppy")
  twin.click("Hint")
  expect tab.is_enabled("Undo") and is_near(center(tab, "broom"), (450, -400))
  tap_rings(twin, "lupin poppy")
  tab.pointer_up()
  expect tab.is_disabled("Undo") and center(tab, "broom") == (428, 325)
}

test "a tab that's behind doesn't take away the stars that another has earned" {
  (winner, straggler) = (open_tab("/", browser: "phone"), open_tab("/"))
  solve_first_dance(winner)

  // A tab is behind only if it hasn't heard of a save.
  straggler.store(:local, "drum-tower", winner.stored(:local, "drum-tower"), is_heard: false)
  tap_rings(straggler, "lupin poppy")
  expect counts(straggler) == "10 7 11"
  straggler.reload()
  expect counts(straggler) == "10 7 11"
  straggler.click("All dances")
  expect straggler.is_visible("First Steps, 3 of 3 stars")
}

test "two tabs share a homemade dance's attempt, and another dance leaves it alone" {
  (tab, twin, other, first) =
    (open_tab(june()), open_tab(june()), open_tab(july()), open_tab("/?dance=1"))
  tap_rings(tab, "iris poppy")
  expect counts(twin) == "6 7 7 8 7 7" and counts(other) == "5 7 7 9 7 7"
  tap_rings(other, "lupin broom")
  tap_rings(first, "lupin poppy")
  twin.click("Hint")
  expect tab.is_enabled("Undo") and hints(tab) == 1 and first.is_enabled("Undo")
  tap_rings(twin, "fern rose")
  expect tab.is_disabled("Undo") and counts(tab) == "6 7 7 8 6 8"
  for each_tab in [other, first] { each_tab.reload() }
  expect counts(other) == "5 6 8 9 7 7" and counts(first) == "10 7 11"
}

test "a tab that's behind doesn't take away a homemade dance's stars" {
  (winner, straggler) = (open_tab(june(), browser: "phone"), open_tab(june()))
  solve_june(winner)
  key = june_key()
  straggler.store(:local, key, winner.stored(:local, key), is_heard: false)
  tap_rings(straggler, "lupin broom")
  expect stored_june(straggler).best == 3 and counts(straggler) == "5 6 8 9 7 7"
}

test "a tab that opened on a homemade dance goes on to follow a numbered one, and back" {
  (tab, twin) = (open_tab(june()), open_tab("/?dance=1"))
  choose(tab, "First Steps, 0 of 3 stars")
  tap_rings(twin, "lupin poppy")
  expect counts(tab) == "10 7 11"
  choose(twin, "Six for June, 0 of 3 stars")
  tab.visit(june())
  tap_rings(tab, "iris poppy")
  expect counts(twin) == "6 7 7 8 7 7"
}
