import test_tabs { BrowserTab, css, open_tab }
import ./making { open_square, open_workshop, pairs, put_ring, reasons, toggle_maypoles }
import ./playing { center, counts, drag, hold, is_near, ring, tap_rings }
import ./samples { garland, loop_places }

with test_tabs

test "a first draft has only the tower" {
  tab = open_tab("/")
  open_workshop(tab)
  expect tab.count(css(".ring")) == 0 and tab.count(css(".landmark")) == 1
  expect tab.count(css(".tower")) == 1 and tab.is_disabled("Undo") and tab.is_disabled("Redo")
  expect reasons(tab)[0] == "Add 3 more rings." and tab.count(css(".broken")) == 2
}

test "a loop of five is marked and named, and rings move up as others are removed" {
  set_time_limit(2m)
  tab = open_tab("/")
  open_workshop(tab)
  for place in loop_places { put_ring(tab, place, 10) }
  toggle_maypoles(tab, "poppy lupin")
  [jam] = reasons(tab) else panic("there's just one reason")
  expect jam.starts_with("Poppy, Lupin, Broom, Iris and Fern make a loop of 5.")
  expect tab.count(css(".odd-loop > g")) == 5
  tap_rings(tab, "fern")
  tab.click("Remove Fern")
  expect reasons(tab).is_empty() and tab.count(css(".odd-loop")) == 0
  iris = center(tab, "iris")
  tap_rings(tab, "broom")
  tab.click("Remove Broom")
  expect center(tab, "broom") == iris and reasons(tab) == ["Broom isn't linked to the others."]
  for _ in 0..2 { tab.click("Undo") }
  tab.reload()
  expect counts(tab) == "10 10 10 10 10" and reasons(tab) == [jam]
}

test "there are at most ten rings and eight landmarks, and 4 to 12 dancers in a ring" {
  set_time_limit(2m)
  tab = open_tab("/?workshop")
  for _ in 0..10 { tab.click("Add a ring") }
  for _ in 0..5 { tab.click("More dancers") }
  expect tab.is_disabled("More dancers") and tab.is_disabled("Add a ring")
  tab.press_in(ring("hazel"), "=")
  for _ in 0..4 { tab.press_in(ring("poppy"), "-") }
  expect tab.is_disabled("Fewer dancers") and counts(tab) == "4 7 7 7 7 7 7 7 7 12"
  kinds = ["tree", "well", "stall"]
  for i in 0..8 { tab.click("Add a {kinds[i % 3]}") }
  expect kinds.all(kind => tab.is_disabled("Add a {kind}"))
  expect kinds.map(kind => tab.count(css(".landmark.{kind}"))) == [3, 3, 2]
  tab.click("Remove Well 3")
  expect tab.is_enabled("Add a stall") and tab.is_visible("10 of 10 rings, 7 of 8 landmarks")
}

test "a landmark that's dragged onto a ring is marked and named" {
  tab = open_square(garland())
  tab.click("Add a well")
  hold(tab, (-710, -710), (500, 0))
  expect reasons(tab) == ["Poppy overlaps Well 1."] and tab.count(css(".crowded")) == 2
  tab.pointer_up()
  for _ in 0..3 { tab.press_in("Well 1", "right") }
  expect reasons(tab).is_empty()
  tab.press("delete")
  expect tab.count(css(".prop")) == 0
}

test "a drag that's interrupted changes nothing" {
  tab = open_square(garland())
  hold(tab, (346, 0), (600, 600))
  expect is_near(center(tab, "poppy"), (600, 600)) and pairs(tab).size == 4
  tab.press("escape")
  tab.pointer_up()
  tab.finger_down(css(".board"), 346.0, 0.0)
  tab.finger_move(css(".board"), 600.0, 600.0)
  tab.finger_down(css(".board"), -346.0, 0.0, finger: 2)
  tab.finger_up(finger: 2)
  expect is_near(center(tab, "poppy"), (600, 600))
  tab.cancel_touch()
  expect center(tab, "poppy") == (346, 0) and tab.is_disabled("Undo")
}

fn draft_shown(tab: BrowserTab) -> (Text, (Int, Int), Int, Int, Text) {
  (
    counts(tab),
    center(tab, "poppy"),
    tab.count(css(".maypole")),
    tab.count(css(".prop")),
    tab.value("Title"),
  )
}

test "Undo and Redo cover every change, and a burst of typing is one" {
  tab = open_square(garland())
  var states = List.filled(1, draft_shown(tab))
  for step in 0..7 {
    match step {
      0 => drag(tab, (346, 0), (600, 0))
      1 => tab.click("More dancers")
      2 => tab.click("Maypole")
      3 => tab.click("Add a tree")
      4 => for title in ["J", "Ju", "June"] { tab.type("Title", title) }
      5 => tab.press_in(ring("poppy"), "delete")
      else => tab.click("Add a ring")
    }

    states.push(draft_shown(tab))
  }

  expect Set.of(states).size == 8
  for state in reverse states[..7] {
    tab.press("ctrl+z")
    expect draft_shown(tab) == state
  }

  expect tab.is_disabled("Undo")
  for state in states[1..] {
    tab.click("Redo")
    expect draft_shown(tab) == state
  }
}

test "a title stops at 30 characters, however many bytes they take" {
  tab = open_tab("/?workshop")
  for typed in [31, 32] {
    tab.type("Title", "💃".repeat(typed))
    expect tab.value("Title") == "💃".repeat(30) and tab.is_visible("30 of 30")
  }
}

test "two tabs share the draft, and a change in one ends the other's drag and Undo" {
  (tab, twin) = (open_square(garland()), open_tab("/?workshop"))
  tab.press_in(ring("poppy"), "=")
  expect counts(twin) == "8 7 7 7 7 7" and tab.is_enabled("Undo")
  hold(tab, (173, -300), (600, -600))
  twin.press_in(ring("rose"), "delete")
  tab.pointer_up()
  expect counts(tab) == "8 7 7 7 7" and tab.is_disabled("Undo") and twin.is_enabled("Undo")
}

test "a piece that Undo takes away is no longer chosen, until Redo brings it back" {
  tab = open_square(garland())
  tab.click("Add a well")
  tab.click("Undo")
  expect not tab.is_visible("Remove Well 1") and tab.count(css(".halo")) == 0
  tab.click("Redo")
  expect tab.is_visible("Remove Well 1") and tab.count(css(".halo")) == 1
}
