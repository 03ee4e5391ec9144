import test_tabs { BrowserTab, css, open_blank_tab, open_tab, wait }
import ./measuring { Drawn, measure, open_to_scale }
import ./playing { counts, drag, hold, ring, solve_first_dance, tap_rings }

with test_tabs

// The first number in a transform that begins "rotate(".
fn rotation(tab: BrowserTab, selector: Str) -> F64 {
  transform = tab.attribute(css(selector), "transform") else panic("it has no transform")
  transform.replace("rotate(", "").cut(')').0.to_float() else panic("it isn't a rotation")
}

fn turns(tab: BrowserTab) -> List<F64> {
  ["poppy", "lupin", "broom"].map(name => rotation(tab, ".troupe-{name} .dancers"))
}

test "once everything fits, partners circle opposite ways and the whole square turns" {
  tab = open_tab("/")
  tab.set_frame_rate(20)
  solve_first_dance(tab)
  expect tab.is_visible("The whole square turns!") and tab.count(css(".clap")) == 2
  wait(2s)
  before = turns(tab)
  wait(1200ms)
  after = turns(tab)

  // In one beat, a ring of 10 turns by 36 degrees, and a ring of 9 by 40.
  for i, expected in [36.0, -40.0, 40.0] { expect (after[i] - before[i]).is_near(expected, 0.1) }
  expect rotation(tab, ".square") > 1.0
}

// The middles of the landmarks, the rings and the paving.
fn fixtures(tab: BrowserTab) -> List<Drawn> {
  measure(tab, ":is(.landmark > g > circle:first-child, .floor, .paving)")
}

test "the square turns as one about the tower, and its dancers keep to their circles" {
  tab = open_to_scale(1)
  tab.set_frame_rate(10)
  solve_first_dance(tab)
  at_rest = fixtures(tab)
  wait(8s)
  tab.click("Pause")

  // By now the view has drawn back to 78%.
  angle = rotation(tab, ".square").to_radians()
  expect angle > 0.2 and at_rest.size == 9
  for i, now in fixtures(tab) {
    (x, y) = (0.78 * at_rest[i].x, 0.78 * at_rest[i].y)
    expect now.distance_to(x * angle.cos() - y * angle.sin(), x * angle.sin() + y * angle.cos())
      < 1.0
  }

  for (name, dancers) in [("poppy", 10), ("lupin", 9), ("broom", 9)] {
    floor = measure(tab, ".troupe-{name} .floor")[0]
    skirts = measure(tab, ".troupe-{name} .skirt")
    expect skirts.size == dancers
    expect skirts.all(
      skirt => skirt.distance_to(floor.x, floor.y).is_near(0.78 * F64(20 * dancers), 1.0)
    )
  }
}

test "nothing turns until the last ring is let go" {
  tab = open_tab("/")
  tap_rings(tab, "broom poppy lupin")
  hold(tab, (428, 325), (-84, -429))
  wait(1s)
  expect tab.is_visible("2 of 2 touching") and not tab.is_visible("The whole square turns!")
  expect turns(tab) == [0.0, 0.0, 0.0] and rotation(tab, ".square") == 0.0
}

test "touching isn't enough while a ring hits the tower" {
  tab = open_tab("/")
  tap_rings(tab, "broom poppy lupin")
  drag(tab, (428, 325), (43, -126))
  expect tab.is_visible("2 of 2 touching") and tab.is_visible("Broom hits the tower.")
  expect not tab.is_visible("The whole square turns!")
}

test "the dance can be paused, but not disturbed" {
  tab = open_tab("/")
  solve_first_dance(tab)
  wait(200ms)
  tab.click("Pause")
  paused = turns(tab)
  drag(tab, (-84, -429), (400, 400))
  tab.press_in(ring("broom"), "right")
  tab.press("enter")
  tab.press_in(ring("poppy"), "enter")
  tab.press("ctrl+z")
  wait(1s)
  expect turns(tab) == paused and counts(tab) == "10 9 9"
  expect tab.is_visible("The whole square turns!")
}

test "someone who asks for less motion starts the dance themselves" {
  tab = open_blank_tab()
  tab.set_reduced_motion(true)
  tab.visit("/")
  solve_first_dance(tab)
  wait(1s)
  expect turns(tab) == [0.0, 0.0, 0.0]
  tab.click("Dance")
  wait(300ms)
  expect turns(tab)[0] > 0.0
}

test "a dancer can be the move that solves it, which ends the giving" {
  tab = open_tab("/")
  tap_rings(tab, "broom lupin broom")

  // Broom is put where it will touch Lupin once it has lost another dancer.
  drag(tab, (428, 325), (-84, -429))
  tab.focus(ring("broom"))
  for _ in 0..4 { tab.press("shift+left") }
  tap_rings(tab, "broom poppy")
  expect tab.is_visible("The whole square turns!") and tab.count(css(".giver")) == 0
}

test "a clap flashes just as one of Poppy's dancers faces Lupin" {
  set_time_limit(2m)
  tab = open_tab("/")
  solve_first_dance(tab)
  wait(1300ms)
  var flashes = 0
  for _ in 0..30 {
    wait(40ms)
    opacity = tab.attribute(css(`.clap[transform^="translate(-416 319)"]`), "opacity")?.to_float()
    if (opacity else panic("the clap has no opacity")) < 0.9 { continue }
    flashes += 1

    // Lupin is at -85.76 degrees from Poppy, whose ten dancers are 36 degrees apart.
    expect (turns(tab)[0] + 85.76).floor_mod(36.0) < 2.0
  }

  expect flashes > 0
}
