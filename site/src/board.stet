// The square, with everything that's on it.
import ./dancers { DancingRing }
import ./links { Cord, Knot }
import ./report
import ./scenery { Landmark, Village }
import ./session

// The picture reaches this far from the tower, which takes in the houses beyond the walls.
const half_view = 880

pub view Board() {
  live links = report.links(session.game)

  <svg
    class="board"
    viewBox="{-half_view} {-half_view} {2 * half_view} {2 * half_view}"
    role="group"
    aria-label="The village square"
  >
    <Village/>
    for i, obstacle in session.game.puzzle.plan.obstacles key i { <Landmark obstacle={obstacle}/> }
    for link in @links { <Cord link={link}/> }
    for i, ring in session.game.rings key i {
      <DancingRing
        index={i}
        ring={ring}
        has_maypole={session.game.has_maypole(i)}
        is_crowded={report.is_crowded(session.game, i)}
      />
    }
    for link in @links { <Knot link={link}/> }
  </svg>
}
