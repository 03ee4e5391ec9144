import test_tabs { BrowserTab, css, open_blank_tab, open_tab }
import ./making { build_garland, open_workshop, pairs, put_ring, reasons }
import ./playing {
  center, choose, counts, drag, enter, heading, play_solution, ring, score, solve_first_dance,
  stars, tab_to, tap_rings,
}
import ./samples { garland_places }
import ./troupe

with test_tabs

fn landmarks(tab: BrowserTab) -> List<Int> {
  ["tower", "tree", "well", "stall"].map(kind => tab.count(css(".landmark.{kind}")))
}

test "Remix replaces the draft with the winning square, and Undo brings the old draft back" {
  set_time_limit(2m)
  tab = open_tab("/")
  open_workshop(tab)
  build_garland(tab)
  tab.type("Title", "Garland")
  choose(tab, "First Steps, 0 of 3 stars")
  expect not tab.is_visible("Remix")
  solve_first_dance(tab)
  tab.click("Remix")
  expect counts(tab) == "10 9 9"
    and tab.count(css(".maypole")) == 2
    and landmarks(tab) == [1, 2, 1, 1]
  expect tab.value("Title") == "" and tab.is_enabled("Set the start")
  put_ring(tab, (-649, 63), 4)
  [jam] = reasons(tab) else panic("there's just one reason")
  expect jam.starts_with("Poppy, Lupin and Iris make a loop of 3.")

  // The ring was added, shrunk three times and dragged.
  for _ in 0..5 { tab.click("Undo") }
  expect counts(tab) == "10 9 9"
  tab.click("Undo")
  expect counts(tab) == "7 7 7 7 7 7" and landmarks(tab) == [1, 0, 0, 0]
  expect pairs(tab).size == 6 and tab.value("Title") == "Garland"
  choose(tab, "First Steps, 3 of 3 stars")
  expect stars(tab) == 3 and counts(tab) == "10 9 9"
}

test "Remix takes the player's own solution, and its start is unscrambled" {
  tab = open_tab("/")
  tap_rings(tab, "broom poppy poppy")
  drag(tab, (428, 325), (-110, -425))
  broom = center(tab, "broom")
  tab.click("Remix")
  expect counts(tab) == "11 8 9" and center(tab, "broom") == broom
  tab.click("Set the start")
  expect score(tab) == "28 0" and tab.count(css(".evening")) == 0
  tap_rings(tab, "poppy broom")
  tab.click("Finish")
  expect heading(tab) == "My dance"
}

test "the largest dance that can be made has an address of at most 600 characters" {
  set_time_limit(3m)
  tab = open_tab("/?dance=12")
  play_solution(tab, 12)
  tab.click("Remix")
  for kind in ["tree", "stall"] { tab.click("Add a {kind}") }
  expect tab.is_disabled("Add a ring") and tab.is_disabled("Add a well")
  tab.type("Title", "夏".repeat(30))
  tab.click("Set the start")
  tap_rings(tab, "iris poppy")
  tab.click("Finish")
  tab.click("Copy address")
  expect (tab.copied() else panic("nothing was copied")).size <= 600
  friend = open_tab(tab.address(), browser: "phone")
  expect heading(friend) == "夏".repeat(30) and score(friend) == "72 0 1"
  expect landmarks(friend) == [1, 4, 2, 2]
  friend.resize(340, 700)
  expect not friend.overflows_horizontally(css("html"))
}

test "with no room to save, the draft can still be worked on" {
  tab = open_tab("/?workshop")
  tab.set_storage_full(true)
  for _ in 0..2 { tab.click("Add a ring") }
  expect counts(tab) == "7 7"
}

// Whole steps go most of the way, and small ones the rest.
fn steer(tab: BrowserTab, name: Str, to: (Int, Int)) {
  for _ in 0..100 {
    (x, y) = center(tab, name)
    (dx, dy) = (to.0 - x, to.1 - y)
    if max(dx.abs(), dy.abs()) <= 2 { return }
    across = if dx > 0 { "right" } else { "left" }
    along = if dy > 0 { "down" } else { "up" }
    key = if dx.abs() > dy.abs() { across } else { along }
    tab.press(if max(dx.abs(), dy.abs()) < 30 { "shift+{key}" } else { key })
  }

  panic("the ring never got there")
}

fn expect_six_for_june(tab: BrowserTab) {
  expect heading(tab) == "Six for June"
  expect counts(tab) == "5 7 7 9 7 7" and score(tab) == "42 0 2"
}

test "a dance can be made by keyboard alone" {
  set_time_limit(4m)
  tab = open_tab("/")
  enter(tab, "All dances")
  enter(tab, "Make a dance", key: "shift+tab")
  for i, place in garland_places {
    enter(tab, "Add a ring")
    steer(tab, troupe.of(i).name, place)
    if i < 2 { tab.press("m") }
  }

  tab_to(tab, "Title")
  tab.type("Title", "Six for June")
  enter(tab, "Set the start")
  enter(tab, ring("poppy"), key: "shift+tab")
  for _ in 0..4 { enter(tab, ring("iris")) }
  enter(tab, ring("poppy"), key: "shift+tab")
  enter(tab, "Finish")
  expect_six_for_june(tab)
}

test "a dance can be made by touch, on a screen 390 pixels wide" {
  set_time_limit(2m)
  tab = open_blank_tab()
  tab.add_touch_screen()
  tab.resize(390, 844)
  tab.visit("/")
  for button in ["All dances", "Make a dance"] { tab.tap(button) }
  for i, (x, y) in garland_places {
    tab.tap("Add a ring")
    from = center(tab, troupe.of(i).name)
    tab.finger_down(css(".board"), F64(from.0), F64(from.1))
    tab.finger_move(css(".board"), F64(x), F64(y))
    tab.finger_up()
    if i < 2 { tab.tap("Maypole") }
  }

  tab.type("Title", "Six for June")
  expect not tab.overflows_horizontally(css("html"))
  tab.tap("Set the start")
  for name in "poppy iris iris iris iris poppy".words() { tab.tap(ring(name)) }
  expect not tab.overflows_horizontally(css("html"))
  tab.tap("Finish")
  expect_six_for_june(tab)
}
