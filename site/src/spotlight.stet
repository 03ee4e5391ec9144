// Which partners are picked out. It follows whatever the player last pointed at, pressed or
// focused, and changes nothing on the square.
import ./festival
import ./judge { Pair }
import ./picking { Spot }
import ./screen
import ./session
import ./workshop

pub type Subject = ring(Int) | pair(Pair)

// A mouse or a pen picks things out only while it's over them.
var pointed_spot: Spot? = none
var pointed_row: Pair? = none

// What was pressed or focused, which stays picked out.
var chosen: Subject? = none

live subject = pointed() else @chosen

fn pointed() -> Subject? {
  if @pointed_row is some(pair) { return :pair(pair) }
  :ring(try festival.ring_under(try @pointed_spot))
}

pub fn picks_pair(pair: Pair) -> Bool {
  match @subject {
    none => false
    some(:ring(ring)) => pair.has(ring)
    some(:pair(picked)) => pair == picked
  }
}

pub fn picks_ring(index: Int) -> Bool {
  match @subject {
    none => false
    some(:ring(ring)) => screen.layout.plan.are_partners(ring, index)
    some(:pair(pair)) => pair.has(index)
  }
}

pub fn point_at(spot: Spot?) { @pointed_spot = spot }
pub fn point_at_row(pair: Pair?) { @pointed_row = pair }

pub fn choose(choice: Subject?) {
  (@chosen, @pointed_spot, @pointed_row) = (choice, none, none)
}

pub fn blur(left: Subject) {
  if @chosen == left { @chosen = none }
}

task clear_for_new_scene {
  restart on screen.current, screen.is_dancing, session.dance, workshop.draft.is_scrambling

  choose(none)
}
