// What a press, a drag and a click have in common, in play and in the workshop.
import test_tabs { css, open_tab }
import ./making { remix_june }
import ./playing { center, drag, giver, hold, is_near, june, ring }

with test_tabs

test "leaving for another tab puts a held piece back, and it stays chosen" {
  tab = remix_june()
  hold(tab, (346, 0), (600, 600))
  expect is_near(center(tab, "poppy"), (600, 600))
  tab.hide()
  tab.show()
  expect center(tab, "poppy") == (346, 0) and tab.is_visible("Remove Poppy")
  tab.pointer_up()
  expect center(tab, "poppy") == (346, 0)
}

// The picture is 768 pixels wide, so 8 cm is under 4 of them and 30 cm is 13.
test "a press that moves only a few pixels is a tap" {
  tab = open_tab(june())
  expect tab.bounding_box(css(".board")).width == 768.0
  drag(tab, (-346, 0), (-354, 0))
  expect giver(tab) == "Iris" and center(tab, "iris") == (-346, 0) and tab.is_disabled("Undo")

  workshop = remix_june()
  workshop.click("Add a well")
  for (distance, x) in [(8, -710), (30, -680)] {
    drag(workshop, (-710, -710), (-710 + distance, -710))
    expect workshop.attribute(css(".landmark.well"), "transform") == "translate({x} -710)"
  }
}

test "a drag with Ctrl does nothing, and nor does an arrow with Ctrl, Alt or Meta" {
  for is_remix in [false, true] {
    tab = if is_remix { remix_june() } else { open_tab(june()) }
    tab.key_down("ctrl")
    drag(tab, (-346, 0), (-600, 600))
    tab.key_up("ctrl")
    expect center(tab, "iris") == (-346, 0) and tab.count(css(".board [aria-pressed=true]")) == 0
    for modifier in ["ctrl", "alt", "meta"] { tab.press_in(ring("iris"), "{modifier}+down") }
    expect center(tab, "iris") == (-346, 0)
    tab.close()
  }
}
