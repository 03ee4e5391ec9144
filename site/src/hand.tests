// In the first dance, Poppy has 9 dancers at (-416, 319), Lupin 8 at (-383, -126), and Broom, which
// is the only one without a maypole, 11 at (428, 325).
import random
import test_tabs { css, open_tab }
import ./playing { advice, center, counts, drag, gaps, hold, is_near, ring, stars, tap_rings }
import ./program
import ./samples

with test_tabs

test "a ring follows the pointer from where it was gripped, and stays where it's dropped" {
  tab = open_tab("/")
  hold(tab, (478, 325), (500, -400))
  expect is_near(center(tab, "broom"), (450, -400))
  tab.pointer_up()
  playing.point(tab, 0, 0)
  expect is_near(center(tab, "broom"), (450, -400))
}

test "a ring that's dropped close to its partner is drawn in to touch it" {
  tab = open_tab("/")

  // This is 34 cm from Lupin's edge.
  drag(tab, (428, 325), (-50, -458))
  expect gaps(tab) == ["51 cm apart", "touching"]
  expect tab.is_visible("1 of 2 touching") and tab.count(css(".knot.touching")) == 1
}

test "dragging a ring fades the links that aren't its own" {
  tab = open_tab("/")
  hold(tab, (428, 325), (450, -400))
  expect tab.count(css(".cord.faint")) == 1 and tab.count(css(".cord.faint .troupe-broom")) == 0
  tab.pointer_up()
  expect tab.count(css(".faint")) == 0
}

test "a ring that's held over the tower is marked, and the checklist says why" {
  tab = open_tab("/")
  hold(tab, (428, 325), (200, 100))
  expect tab.texts(css(".troubles li")).has("Broom hits the tower.")
  expect tab.texts(css(".crowded .name")) == ["Broom"]
  tab.pointer_up()
  expect tab.texts(css(".crowded .name")) == ["Broom"]
}

test "a ring at a maypole won't move, and says so" {
  tab = open_tab("/")
  drag(tab, (-416, 319), (0, 500))
  expect center(tab, "poppy") == (-416, 319)
  expect advice(tab) == "Poppy is tied to its maypole. Change its size instead."
}

test "a ring that's dropped right on a maypole can be taken off again" {
  tab = open_tab("/")
  drag(tab, (428, 325), (-416, 319))
  drag(tab, center(tab, "broom"), (450, -400))
  expect is_near(center(tab, "broom"), (450, -400))
}

test "Escape puts a held ring back" {
  tab = open_tab("/")
  hold(tab, (428, 325), (450, -400))
  tab.press("escape")
  tab.pointer_up()
  expect center(tab, "broom") == (428, 325)
}

test "a second finger is ignored, and an interrupted touch changes nothing" {
  tab = open_tab("/")
  board = css(".board")
  tab.finger_down(board, 428.0, 325.0)
  tab.finger_move(board, 450.0, -400.0)
  tab.finger_down(board, -416.0, 319.0, finger: 2)
  tab.finger_up(finger: 2)
  expect is_near(center(tab, "broom"), (450, -400))
  tab.cancel_touch()
  expect center(tab, "broom") == (428, 325)
}

test "the arrow keys move a ring, in small steps with Shift" {
  tab = open_tab("/")
  tab.press_in(ring("broom"), "right")
  tab.press("shift+up")
  expect center(tab, "broom") == (468, 321)
}

// One of Broom's dancers stands at (648, 325).
test "a dancer who's dragged to another ring resizes both" {
  tab = open_tab("/")
  hold(tab, (648, 325), (0, 650))
  expect counts(tab) == "9 8 11"
  expect tab.count(css(".carried")) == 1 and tab.count(css(".troupe-broom .lifted")) == 1
  playing.point(tab, -416, 400)
  expect counts(tab) == "10 8 10" and tab.count(css(".carried")) == 0
  tab.pointer_up()
  expect counts(tab) == "10 8 10" and tab.count(css(".dancer")) == 28
  expect gaps(tab) == ["31 cm apart", "512 cm apart"]
  expect center(tab, "broom") == (428, 325)
}

test "a dancer who's dropped on the ground, or on their own ring, goes back" {
  tab = open_tab("/")
  hold(tab, (648, 325), (-416, 400))
  playing.point(tab, 0, 650)
  tab.pointer_up()
  drag(tab, (648, 325), (428, 325))
  expect counts(tab) == "9 8 11" and tab.count(css(".dancer")) == 28
}

test "a tapped ring sends a dancer at each tap on another, until it's tapped again" {
  tab = open_tab("/")
  tap_rings(tab, "lupin")
  expect advice(tab) == "Tap another ring to send it a dancer from Lupin. Tap Lupin again to stop."
  tap_rings(tab, "poppy poppy lupin")
  expect counts(tab) == "11 6 11" and tab.count(css(".giver")) == 0
}

test "a finger's tap sends just one dancer" {
  tab = open_tab("/")
  tab.tap(ring("broom"))
  tab.tap(ring("lupin"))
  expect counts(tab) == "9 9 10"
}

test "a press on the ground stops the giving" {
  tab = open_tab("/")
  tap_rings(tab, "lupin")
  drag(tab, (0, 650), (0, 650))
  tap_rings(tab, "poppy")
  expect counts(tab) == "9 8 11" and playing.giver(tab) == "Poppy"
}

test "a full ring and a ring of four both refuse, and say why" {
  tab = open_tab("/")
  tap_rings(tab, "lupin broom broom")
  expect advice(tab) == "Broom is full. A ring takes at most 12 dancers."
  tap_rings(tab, "poppy poppy poppy")
  expect counts(tab) == "12 4 12" and tab.count(css(".giver")) == 0
  tap_rings(tab, "lupin")
  expect advice(tab) == "Lupin has nobody to spare. A ring needs at least 4 dancers."
  drag(tab, (-303, -126), (428, 325))
  expect advice(tab) == "Lupin has nobody to spare. A ring needs at least 4 dancers."
  expect counts(tab) == "12 4 12"
}

test "Enter and Space do what a tap does" {
  tab = open_tab("/")
  tab.press_in("Broom, 11 dancers", "enter")
  tab.press_in("Poppy, 9 dancers, at a maypole", "space")
  expect counts(tab) == "10 8 10"
}

test "a dancer who's dropped beyond the wall doesn't join a ring that stands against it" {
  tab = open_tab("/")
  drag(tab, (428, 325), (790, 325))
  expect center(tab, "broom").0 == 552
  drag(tab, (-236, 319), (870, 325))
  expect counts(tab) == "9 8 11"
}

test "leaving for another tab puts a held ring back" {
  tab = open_tab("/")
  hold(tab, (428, 325), (450, -400))
  tab.hide()
  tab.show()
  expect center(tab, "broom") == (428, 325)
}

test "no run of gestures changes the number of dancers on the page" {
  set_time_limit(3m)
  tab = open_tab("/?dance=4")
  var rng = random.new(1)
  for _ in 0..60 {
    (x, y) = center(tab, troupe.of(rng.below(6)).name)
    from = ((x + 20 * rng.below(12)).clamp(-780, 780), y)
    hold(tab, from, center(tab, troupe.of(rng.below(6)).name))
    if rng.chance(0.2) {
      tab.press(if rng.chance(0.5) { "escape" } else { "ctrl+z" })
    }

    tab.pointer_up()
    expect "{tab.count(css(".dancer"))}" == tab.texts(css(".score dd"))[0]
    expect tab.count(css(".dancer")) == program.puzzle(4).start.sum(start => start.dancers)
  }

  expect tab.texts(css(".score dd"))[1] != "0"
}

test "a dancer can be picked up just where they're drawn" {
  tab = open_tab("/")
  test_tabs.wait(1s)
  tab.drag(css(".troupe-lupin .place:nth-child(5) .hair"), ring("poppy"))
  expect counts(tab) == "10 7 11"
}

// In the twelfth dance, Elder lies over Poppy. Its dancer at (146, -328) is nearer Poppy's middle.
test "a dancer who stands over another ring can be picked up" {
  tab = open_tab("/?dance=12")
  expect counts(tab) == "8 10 7 12 9 5 4 4 9 4"
  drag(tab, (146, -328), center(tab, "lupin"))
  expect counts(tab) == "8 11 7 12 9 5 4 4 8 4"
}

// The tenth dance starts with Tansy too large for its place by the west wall.
test "a dancer who stands beyond the wall can be picked up" {
  tab = open_tab("/?dance=10")
  expect counts(tab) == "4 8 8 6 11 7 8 9"
  drag(tab, (-825, 229), center(tab, "poppy"))
  expect counts(tab) == "5 8 8 6 11 7 8 8"
}

// With 11 dancers, Broom meets the east wall at x = 552.
test "the arrows stop a ring at the wall, and leave nothing to undo there" {
  tab = open_tab("/")
  for x in [468, 508, 548, 552] {
    tab.press_in(ring("broom"), "right")
    expect center(tab, "broom") == (x, 325)
  }

  for key in List.filled(10, "shift+right") + ["right"] {
    tab.press(key)
    expect center(tab, "broom") == (552, 325) and not tab.is_visible("Broom runs into the houses.")
  }

  tab.click("Undo")
  expect center(tab, "broom") == (548, 325)
}

test "a ring that has grown into the houses can step out of them, but no further in" {
  tab = open_tab("/")
  for _ in 0..4 { tab.press_in(ring("broom"), "right") }
  tap_rings(tab, "lupin broom")
  expect counts(tab) == "9 7 12" and tab.is_visible("Broom runs into the houses.")
  for key in ["right", "shift+right"] {
    tab.press_in(ring("broom"), key)
    expect center(tab, "broom") == (552, 325) and playing.giver(tab) == "Lupin"
  }

  tab.press("shift+left")
  expect center(tab, "broom") == (548, 325)
}

// The seventh dance starts with Broom 20 cm from the west wall.
test "the magnet doesn't turn back a step that the wall has cut short" {
  tab = open_tab("/?dance=7")
  expect center(tab, "broom") == (-572, -27)
  tab.press_in(ring("broom"), "left")
  expect center(tab, "broom") == (-592, -27)
}

test "a homemade dance that hangs on one centimeter can be won in par, by pointer or by arrows" {
  tab = open_tab(playing.link_to(samples.tight_squeeze()))
  tap_rings(tab, "broom poppy")
  drag(tab, (401, -333), (11, 487))
  expect stars(tab) == 3
  tab.click("Start over")
  tap_rings(tab, "broom poppy")
  for key in List.filled(10, "left") + List.filled(21, "down") { tab.press_in(ring("broom"), key) }
  expect stars(tab) == 3
}
