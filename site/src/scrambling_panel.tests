import test_tabs { BrowserTab, css, open_tab }
import ./making {
  open_square, open_workshop, pairs, put_ring, reasons, scramble_garland, toggle_maypoles,
}
import ./playing {
  advice, center, counts, drag, gaps, heading, is_near, june, ring, score, solve_june, tap_rings,
}
import ./samples { garland_places, ring_at, square_with }

with test_tabs

const refusal = "To finish, move dancers until two partners at maypoles are apart or overlapping. Until then, dragging alone could win."

fn is_refused(tab: BrowserTab) -> Bool {
  expect tab.is_visible(refusal) == tab.is_disabled("Finish")
  tab.is_disabled("Finish")
}

test "the garland is built, scrambled, finished and sent to a friend" {
  set_time_limit(2m)
  tab = open_tab("/")
  open_workshop(tab)
  for place in garland_places { put_ring(tab, place, 7) }
  expect pairs(tab).size == 6 and tab.is_visible("6 pairs") and tab.is_disabled("Set the start")
  toggle_maypoles(tab, "poppy iris")
  expect reasons(tab).size == 1 and tab.is_disabled("Set the start")
  toggle_maypoles(tab, "iris lupin")
  tab.type("Title", "Six for June")
  tab.click("Set the start")
  expect score(tab) == "42 0" and is_refused(tab) and tab.count(css(".evening")) == 0
  tap_rings(tab, "poppy lupin")
  expect counts(tab) == "6 8 7 7 7 7" and score(tab) == "42 1" and is_refused(tab)
  tab.click("Undo")
  tap_rings(tab, "poppy iris iris iris iris poppy")
  expect score(tab) == "42 2" and not is_refused(tab)
  tab.click("Finish")
  expect tab.is_focused("Copy address") and tab.is_disabled("Undo")
  friend = open_tab(tab.address(), browser: "phone")
  for either in [tab, friend] {
    expect heading(either) == "Six for June"
    expect counts(either) == "5 7 7 9 7 7" and score(either) == "42 0 2"
    expect center(either, "rose") == center(tab, "rose")
  }
}

test "partners and maypoles are fixed while the start is set, and dragging isn't enough" {
  tab = scramble_garland()
  drag(tab, (346, 0), (600, 0))
  expect center(tab, "poppy") == (346, 0) and advice(tab).contains("tied to its maypole")
  drag(tab, (-346, 0), (-600, 600))
  expect is_near(center(tab, "iris"), (-600, 600)) and tab.is_visible("4 of 6 touching")
  expect tab.count(css(".cord.picked")) == 2 and score(tab) == "42 0" and is_refused(tab)

  // One of Iris's dancers stands 140 cm to its east.
  drag(tab, (-460, 600), (346, 0))
  expect gaps(tab)[0].ends_with("overlap") and score(tab) == "42 1" and not is_refused(tab)
  tab.reload()
  expect counts(tab) == "8 7 7 6 7 7" and is_near(center(tab, "iris"), (-600, 600))
}

test "going back keeps the start until the square changes, and Undo brings it back" {
  tab = scramble_garland()
  tap_rings(tab, "poppy iris iris")
  tab.click("Back")
  expect counts(tab) == "7 7 7 7 7 7"
  tap_rings(tab, "broom")
  tab.type("Title", "July")
  tab.click("Set the start")
  expect counts(tab) == "5 7 7 9 7 7" and tab.count(css(".giver")) == 0
  tab.click("Back")
  tab.click("Add a well")
  tab.click("Set the start")
  expect counts(tab) == "7 7 7 7 7 7" and is_refused(tab)
  tab.click("Undo")
  expect tab.count(css(".well")) == 0
  tab.click("Set the start")
  expect counts(tab) == "5 7 7 9 7 7"
}

test "a new title makes another dance, with the same start and stars of its own" {
  title = "<b>Été</b> & 夏 #1?"
  tab = scramble_garland()
  tap_rings(tab, "poppy iris iris")
  tab.type("Title", "Six for June")
  tab.click("Finish")
  expect tab.address() == june()
  solve_june(tab)
  open_workshop(tab)
  tab.type("Title", title)
  tab.click("Finish")
  expect tab.address() == june(title: title) and heading(tab) == title
  expect counts(tab) == "5 7 7 9 7 7"
  tab.click("All dances")
  expect tab.texts(css(".homemade .title")) == [title, "Six for June"]
  expect tab.is_visible("{title}, 0 of 3 stars") and tab.is_visible("Six for June, 3 of 3 stars")
}

test "another tab's change to the draft ends a gesture on its start" {
  (tab, twin) = (scramble_garland(), open_tab("/?workshop"))
  tap_rings(twin, "poppy iris")
  tap_rings(tab, "rose")
  playing.hold(tab, (173, -300), (600, -600))
  twin.click("Back")
  twin.press_in(ring("rose"), "delete")
  twin.click("Set the start")
  tab.pointer_up()
  expect counts(tab) == "7 7 7 7 7" and tab.count(css(".giver")) == 0
}

const too_few = "Too few dancers can move, since a ring keeps at least 4, so the partners at maypoles would always touch. Give a ring more dancers."
const too_many = "Too few dancers can move, since a ring holds at most 12, so the partners at maypoles would always touch. Give a ring fewer dancers."

test "a square that could never be finished doesn't go on, and the page says what to change" {
  for (rings, reason) in [
    ([ring_at(400, 400, 4), ring_at(400, 174, 4), ring_at(174, 400, 4)], too_few),
    ([ring_at(500, 500, 12), ring_at(500, -46, 12), ring_at(-46, 500, 12)], too_many),
    ([ring_at(400, 400, 4), ring_at(400, 164, 4), ring_at(154, 400, 5)], too_few),
  ] {
    tab = open_square(square_with(rings))
    expect tab.is_disabled("Set the start") and reasons(tab) == [reason]
    tab.close()
  }
}

test "one spare dancer is enough, if it makes the maypoles' rings overlap" {
  tab = open_square(square_with([ring_at(400, 400, 4), ring_at(400, 174, 4), ring_at(154, 400, 5)]))
  tab.click("Set the start")
  playing.send(tab, "broom", "poppy")
  tab.click("Finish")
  expect counts(tab) == "5 4 4" and score(tab) == "13 0 1" and tab.is_visible("Homemade dance")
}

test "clicking about the workshop at random breaks nothing" {
  set_time_limit(2m)
  scramble_garland().run_random_steps(80)
}
