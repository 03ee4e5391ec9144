// In the first dance, Poppy has 9 dancers at (-416, 319), Lupin 8 at (-383, -126), and Broom, which
// is the only one without a maypole, 11 at (428, 325).
import test_tabs { css, open_tab }
import ./playing { advice, center, drag, gaps, hold, is_near, ring }

with test_tabs

test "a ring follows the pointer from where it was gripped, and stays where it's dropped" {
  tab = open_tab("/")
  hold(tab, (478, 325), (500, -400))
  expect is_near(center(tab, "broom"), (450, -400))
  tab.pointer_up()
  playing.point(tab, 0, 0)
  expect is_near(center(tab, "broom"), (450, -400))
}

test "a ring that's dropped close to its partner is drawn in to touch it" {
  tab = open_tab("/")

  // This is 34 cm from Lupin's edge.
  drag(tab, (428, 325), (-50, -458))
  expect gaps(tab) == ["51 cm apart", "touching"]
  expect tab.is_visible("1 of 2 touching") and tab.count(css(".knot.touching")) == 1
}

test "a ring on the tower is marked, and the checklist says why" {
  tab = open_tab("/")
  drag(tab, (428, 325), (200, 100))
  expect tab.texts(css(".troubles li")).has("Broom hits the tower.")
  expect tab.texts(css(".crowded .name")) == ["Broom"]
}

test "a ring at a maypole won't move, and says so" {
  tab = open_tab("/")
  drag(tab, (-416, 319), (0, 500))
  expect center(tab, "poppy") == (-416, 319)
  expect advice(tab) == "Poppy is tied to its maypole. Change its size instead."
}

test "a ring that's dropped right on a maypole can be taken off again" {
  tab = open_tab("/")
  drag(tab, (428, 325), (-416, 319))
  drag(tab, center(tab, "broom"), (450, -400))
  expect is_near(center(tab, "broom"), (450, -400))
}

test "Escape puts a held ring back" {
  tab = open_tab("/")
  hold(tab, (428, 325), (450, -400))
  tab.press("escape")
  tab.pointer_up()
  expect center(tab, "broom") == (428, 325)
}

test "a second finger is ignored, and an interrupted touch changes nothing" {
  tab = open_tab("/")
  board = css(".board")
  tab.finger_down(board, 428.0, 325.0)
  tab.finger_move(board, 450.0, -400.0)
  tab.finger_down(board, -416.0, 319.0, finger: 2)
  tab.finger_up(finger: 2)
  expect is_near(center(tab, "broom"), (450, -400))
  tab.cancel_touch()
  expect center(tab, "broom") == (428, 325)
}

test "the arrow keys move a ring, in small steps with Shift" {
  tab = open_tab("/")
  tab.press_in(ring("broom"), "right")
  tab.press("shift+up")
  expect center(tab, "broom") == (468, 321)
}
