// Which piece the keys act on, after a click or a tap.
import test_tabs { BrowserTab, css, open_tab }
import ./playing { center, counts, drag, is_near, link_to, point, solve_june }
import ./samples { six_for_june }
import ./troupe

with test_tabs

fn click_at(tab: BrowserTab, x: Int, y: Int) {
  point(tab, x, y)
  tab.pointer_down()
  tab.pointer_up()
}

fn remix_june() -> BrowserTab {
  tab = open_tab(link_to(six_for_june()))
  solve_june(tab)
  tab.click("Remix")
  tab
}

fn has_ring_at(tab: BrowserTab, place: (Int, Int)) -> Bool {
  tab.count(css(".ring")).any_below(i => is_near(center(tab, troupe.of(i).name), place))
}

test "Delete removes the ring that was clicked, and not the one on top of it" {
  tab = remix_june()
  drag(tab, (-173, -300), (-312, -63))
  click_at(tab, -346, 0)
  tab.press("delete")
  expect counts(tab) == "7 7 7 7 7"
  expect has_ring_at(tab, (-312, -63)) and not has_ring_at(tab, (-346, 0))
}

test "plus adds a dancer to the ring that was clicked" {
  tab = remix_june()
  drag(tab, (-173, -300), (-400, -130))
  click_at(tab, -346, 0)
  tab.press("+")
  expect counts(tab) == "7 7 7 8 7 7"
}

test "Delete leaves a well that's over the ring that was clicked" {
  tab = remix_june()
  tab.click("Add a well")
  drag(tab, (-710, -710), (-346, 40))
  click_at(tab, -346, 0)
  tab.press("delete")
  expect not has_ring_at(tab, (-346, 0)) and tab.count(css(".landmark.well")) == 1
}

test "at the rim of two rings that touch, Delete removes the one that the panel names" {
  tab = remix_june()
  click_at(tab, 263, 144)
  expect tab.is_visible("Remove Poppy")
  tab.press("delete")
  expect has_ring_at(tab, (173, 300)) and not has_ring_at(tab, (346, 0))
}

test "in play, an arrow moves the ring that was clicked" {
  tab = open_tab(link_to(six_for_june()))
  drag(tab, (-173, -300), (-400, -130))
  fern = center(tab, "fern")
  click_at(tab, -346, 0)
  tab.press("down")
  expect center(tab, "iris").1 > 0 and center(tab, "fern") == fern
}
