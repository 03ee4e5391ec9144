import test_tabs { open_tab }
import ./measuring { measure_in }

with test_tabs

test "each tile pictures its own dance's landmarks and rings" {
  tab = open_tab("/")
  tab.click("All dances")
  for dance in 1..=named_dances {
    puzzle = program.puzzle(dance)
    drawn = measure_in(tab, "li:nth-child({dance}) .tile > svg", half_side, "circle")
    expect drawn.map(disc => disc.circle())
      == puzzle.plan.obstacles.map(obstacle => obstacle.circle)
        + puzzle.start.map(ring => ring.circle())
  }
}
