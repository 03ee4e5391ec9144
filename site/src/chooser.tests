import test_tabs { open_tab }
import ./measuring { measure_in }

with test_tabs

test "each tile pictures its own dance's landmarks and rings" {
  tab = open_tab("/")
  tab.click("All dances")
  for dance in 1..=named_dances {
    puzzle = program.puzzle(dance)
    drawn = measure_in(tab, "li:nth-child({dance}) .tile > svg", half_side, "circle")
    expect drawn.map(disc => disc.circle())
      == puzzle.plan.obstacles.map(obstacle => obstacle.circle)
        + puzzle.start.map(ring => ring.circle())
  }
}

// Gives each draw in turn, from the lowest, and then begins again.
type EveryDraw { draws: Int = 0 }

EveryDraw is Random {
  fn below(edit self, n: Int) -> Int {
    @draws += 1
    (@draws - 1) % n
  }

  fn bytes(edit self, _n: Int) -> List<u8> { panic("an encore takes just one draw") }
}

test "the draws give each encore from 13 to 9999, and nothing else" with Random = EveryDraw {} {
  for number in 13..=9999 { expect random_encore() == number }
  expect random_encore() == 13
}

test "twenty presses of Random encore don't all open the same one" {
  set_time_limit(2m)
  tab = open_tab("/")
  var opened = Set<Int>()
  for _ in 0..20 {
    tab.click("All dances")
    tab.click("Random encore")
    number = tab.address().strip_prefix("/?dance=")?.to_int() else panic("it has no number")
    expect 13 <= number <= 9999 and tab.is_visible("Dance {number}")
    opened.add(number)
  }

  expect opened.size > 1
}
