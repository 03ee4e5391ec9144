// At the start of the twelfth dance, Rose is at (541, 649), and its partners are Poppy, Fern and
// Tansy.
import test_tabs { BrowserTab, css, open_blank_tab, open_tab, wait }
import ./measuring { measure }
import ./playing { center, counts, hold, point, ring, score, solve_first_dance, tap_rings }
import ./troupe { Troupe }

with test_tabs

fn picked_rings(tab: BrowserTab) -> Text {
  picked = Troupe.all.filter(troupe => tab.count(css(".halo.troupe-{troupe.name}")) == 1)
  picked.map(troupe => troupe.name).join(" ")
}

fn picked_rows(tab: BrowserTab) -> List<Text> { tab.texts(css(".links .picked .names")) }

fn row(names: Str) -> Text { css(".links .names", text: names) }

// These come after every ring and landmark, and so are painted over them.
fn cords_on_top(tab: BrowserTab) -> Int { tab.count(css(".cord:not(:has(~ .ring, ~ .landmark))")) }

fn expect_rose(tab: BrowserTab) {
  expect picked_rings(tab) == "poppy fern tansy" and cords_on_top(tab) == 3
  expect picked_rows(tab) == ["Poppy & Rose", "Fern & Rose", "Rose & Tansy"]
}

fn expect_nobody(tab: BrowserTab) {
  expect picked_rings(tab) == "" and picked_rows(tab).is_empty() and cords_on_top(tab) == 0
}

test "pointing at a ring picks out its partners, and tapping a row just that pair" {
  tab = open_tab("/?dance=12")
  expect_nobody(tab)
  point(tab, 541, 649)
  expect_rose(tab)
  expect tab.count(css(".cord")) == 8
  tab.tap(row("Sage & Tansy"))
  expect picked_rings(tab) == "sage tansy" and picked_rows(tab) == ["Sage & Tansy"]
  expect cords_on_top(tab) == 1 and tab.count(css(".cord.picked .troupe-sage")) == 1
  expect counts(tab) == "8 10 7 12 9 5 4 4 9 4" and center(tab, "rose") == (541, 649)
  expect score(tab) == "72 0 12" and tab.is_disabled("Undo") and tab.is_disabled("Start over")
}

// Fern lies almost exactly between Rose and Tansy.
test "of two cords in a line, the longer bows aside" {
  tab = open_tab("/?dance=12")
  point(tab, 541, 649)
  courses = ["poppy", "fern", "tansy"].map(
    name => tab.attribute(css(".picked:has(> .troupe-{name}) .casing"), "d") else ""
  )
  expect courses == ["M-414 0Q0 0 414 0", "M-345 0Q0 0 345 0", "M-564 0Q0 160 564 0"]
}

test "what's pointed at is picked out only until the pointer leaves" {
  tab = open_tab("/?dance=12")
  tab.hover(row("Iris & Fern"))
  expect picked_rings(tab) == "iris fern" and picked_rows(tab) == ["Iris & Fern"]
  point(tab, 541, 649)
  expect_rose(tab)
  point(tab, 700, 300)
  expect_nobody(tab)
  point(tab, 541, 649)
  tab.hover("Hint")
  expect_nobody(tab)
}

test "a held ring keeps its partners picked out, even over another ring" {
  tab = open_tab("/?dance=12")
  hold(tab, (541, 649), (-387, -543))
  expect picked_rings(tab) == "poppy fern tansy" and picked_rows(tab).size == 3
}

test "the focus picks out a ring's partners or a row's pair, wherever the pointer rests" {
  tab = open_tab("/?dance=12")
  point(tab, 275, -661)
  tab.focus(ring("fern"))
  tab.press("tab")
  expect_rose(tab)
  tab.press("escape")
  expect_nobody(tab)
  tab.press("shift+left")
  expect_rose(tab)
  tab.focus("Start over")
  expect_nobody(tab)
  tab.press("tab")
  expect picked_rows(tab) == ["Poppy & Lupin"]
}

test "a press whose end is never reported doesn't stop the keyboard from picking out" {
  tab = open_tab("/?dance=12")
  tab.focus(ring("fern"))
  tab.fire_event(css(".board"), "mousedown")
  tab.press("tab")
  expect_rose(tab)
}

test "a finger's tap lasts until the ground is tapped, even on a ring with nobody to spare" {
  tab = open_blank_tab()
  tab.add_touch_screen()
  tab.visit("/?dance=12")
  tab.tap(ring("sage"))
  expect picked_rings(tab) == "fern tansy"

  // This is Poppy's floor, under Elder's band.
  tab.finger_down(css(".board"), 120.0, -380.0)
  tab.finger_up()
  expect picked_rings(tab) == "lupin rose elder"
  tab.finger_down(css(".board"), 700.0, 300.0)
  tab.finger_up()
  expect_nobody(tab)
}

test "a win clears the spotlight, which then follows the square as it turns" {
  set_time_limit(2m)
  tab = open_tab("/")
  tab.set_frame_rate(10)
  solve_first_dance(tab)
  expect_nobody(tab)
  wait(20s)
  tab.click("Pause")
  for (name, partners) in [("poppy", "lupin"), ("lupin", "poppy broom"), ("broom", "lupin")] {
    floor = measure(tab, ".troupe-{name} .floor")[0].circle()
    point(tab, floor.center.x, floor.center.y)
    expect picked_rings(tab) == partners
  }
}

test "one dance's spotlight isn't carried into the next" {
  tab = open_tab("/?dance=12")
  tap_rings(tab, "lupin")
  playing.choose(tab, "First Steps, 0 of 3 stars")
  expect_nobody(tab)
}
