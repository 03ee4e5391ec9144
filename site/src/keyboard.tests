// Which piece the keys act on, after a click or a tap.
import json
import random
import test_tabs { BrowserTab, css, open_blank_tab, open_tab }
import ./draft { Draft }
import ./editing
import ./geometry { Point }
import ./indexes { indexes }
import ./keepsake { Attempt, Keepsake }
import ./making { remix_june }
import ./playing { center, click_at, counts, drag, giver, is_near, june, point, tap_rings }
import ./samples { garland, landmark_at }
import ./storing { june_key }
import ./troupe

with test_tabs

fn has_ring_at(tab: BrowserTab, place: (Int, Int)) -> Bool {
  tab.count(css(".ring")).any_below(i => is_near(center(tab, troupe.of(i).name), place))
}

test "Delete removes the ring that was clicked, and not the one on top of it" {
  tab = remix_june()
  drag(tab, (-173, -300), (-312, -63))
  click_at(tab, -346, 0)
  tab.press("delete")
  expect counts(tab) == "7 7 7 7 7"
  expect has_ring_at(tab, (-312, -63)) and not has_ring_at(tab, (-346, 0))
}

test "plus adds a dancer to the ring that was clicked" {
  tab = remix_june()
  drag(tab, (-173, -300), (-400, -130))
  click_at(tab, -346, 0)
  tab.press("+")
  expect counts(tab) == "7 7 7 8 7 7"
}

test "Delete leaves a well that's over the ring that was clicked" {
  tab = remix_june()
  tab.click("Add a well")
  drag(tab, (-710, -710), (-346, 40))
  click_at(tab, -346, 0)
  tab.press("delete")
  expect not has_ring_at(tab, (-346, 0)) and tab.count(css(".landmark.well")) == 1
}

test "at the rim of two rings that touch, Delete removes the one that the panel names" {
  tab = remix_june()
  click_at(tab, 263, 144)
  expect tab.is_visible("Remove Poppy")
  tab.press("delete")
  expect has_ring_at(tab, (173, 300)) and not has_ring_at(tab, (346, 0))
}

test "in play, an arrow moves the ring that was clicked" {
  tab = open_tab(june())
  drag(tab, (-173, -300), (-400, -130))
  fern = center(tab, "fern")
  click_at(tab, -346, 0)
  tab.press("down")
  expect center(tab, "iris").1 > 0 and center(tab, "fern") == fern
}

test "after a tap that sends a dancer, the keys act on the ring that took them" {
  tab = open_tab(june())
  tap_rings(tab, "iris fern")
  expect counts(tab) == "5 7 7 8 8 7" and giver(tab) == "Iris"
  tab.press("shift+up")
  expect center(tab, "fern") == (-173, -304) and center(tab, "iris") == (-346, 0)
  expect giver(tab) == ""
}

test "a press doesn't scroll the square, and outlines the focus only once a key is pressed" {
  tab = remix_june()
  tab.resize(390, 300)
  outlined = css(".keyed .ring.troupe-poppy:focus-visible")

  // Poppy's lower edge is out of sight.
  point(tab, 346, -60)
  top = tab.bounding_box(css(".board")).y
  tab.pointer_down()
  tab.pointer_up()
  expect tab.is_focused(playing.ring("poppy")) and tab.bounding_box(css(".board")).y == top
  expect tab.count(outlined) == 0
  tab.press("escape")
  expect tab.count(outlined) == 1
}

test "the other button chooses nothing, and leaves the keys with the piece that's marked" {
  tab = remix_june()
  click_at(tab, -346, 0)
  tab.right_click(playing.ring("poppy"))
  tab.press("+")
  expect counts(tab) == "7 7 7 8 7 7"
}

type Scene = playing | arranging | scrambling

// Everything that can move is heaped about the tower.
fn open_crowded(scene: Scene, edit rng: random.Rng) -> BrowserTab {
  var heap = garland()
  for i in 2..6 {
    editing.place(edit heap, :ring(i), Point { x: rng.below(600) - 300, y: rng.below(600) - 300 })
  }

  var draft = Draft.of(garland())
  if scene == :arranging {
    heap.landmarks = [
      landmark_at(:well, 300, 60), landmark_at(:tree, -100, 0), landmark_at(:stall, -60, 60),
    ]
    draft.rearrange(heap)
  } else {
    draft.go_on()
    for i, ring in heap.rings() { draft.place(i, ring.center) }
  }

  tab = open_blank_tab(browser: scene.name)
  tab.add_touch_screen()
  attempt = Attempt { rings: heap.rings(), dancers_moved: 0, hinted: [] }
  tab.store(:local, june_key(), json.encode(Keepsake { attempt }))
  tab.store(:local, "drum-tower-draft", json.encode(draft))
  tab.visit(if scene == :playing { june() } else { "/?workshop" })
  tab
}

const pieces = ["Poppy", "Lupin", "Broom", "Iris", "Fern", "Rose", "Well", "Tree", "Stall"]

fn piece(name: Str, state: Str = "") -> Text { ".board [aria-label^={name}]{state}" }

// Where each of `pieces` is drawn. Those that aren't there have no place.
fn places(tab: BrowserTab) -> List<Text?> {
  pieces.map(name => {
    if tab.count(css(piece(name))) == 0 { return none }
    tab.attribute(css(piece(name)), "transform") else tab.attribute(css("{piece(name)} .rim"), "cy")
  })
}

test "wherever a crowded square is pressed, an arrow then moves just the piece that's marked" {
  set_time_limit(8m)
  var rng = random.new(1)
  for scene in Scene.all {
    tab = open_crowded(scene, edit rng)
    var moves = 0
    for _ in 0..20 {
      (x, y) = (rng.below(1000) - 500, rng.below(1000) - 500)
      match rng.below(4) {
        0 | 1 => click_at(tab, x, y)
        gesture => {
          tab.finger_down(css(".board"), F64(x), F64(y))

          // Only in the finished square does a drag leave a piece marked.
          if gesture == 3 and scene == :arranging {
            tab.finger_move(css(".board"), F64(x + 60), F64(y))
          }

          tab.finger_up()
        }
      }

      // A maypole holds its ring, except in the finished square.
      state = if scene == :arranging {
        "[aria-pressed=true]"
      } else {
        "[aria-pressed=true]:not(.tied)"
      }

      marked = pieces.filter(name => tab.count(css(piece(name, state: state))) == 1)
      before = places(tab)
      tab.press("shift+down")
      after = places(tab)
      moved = indexes(pieces.size).filter(i => after[i] != before[i])
      expect moved.map(i => pieces[i]) == marked
      moves += moved.size
      tab.press("escape")
    }

    expect moves >= 5
  }
}
