// Which partners are picked out. It follows whatever the player last pointed at, pressed or
// focused, and changes nothing on the square.
import ./choreography { square_degrees, square_scale }
import ./festival
import ./judge { Pair }
import ./keyboard
import ./picking { Spot }
import ./screen
import ./session
import ./square { Piece }
import ./workshop

pub type Subject = ring(Int) | pair(Pair)

// A mouse or a pen picks things out only while it's over them.
var pointed_spot: Spot? = none
var pointed_row: Pair? = none

// What was pressed or focused, which stays picked out.
var chosen: Subject? = none

live subject = pointed() else @chosen

fn pointed() -> Subject? {
  if @pointed_row is some(pair) { return :pair(pair) }
  :ring(try ring_under(try @pointed_spot))
}

// A square that's dancing has turned and shrunk under the pointer.
fn ring_under(spot: Spot) -> Int? {
  (degrees, scale) = (square_degrees(festival.beats), square_scale(festival.beats))
  picking.ring_at(screen.layout, spot.before_turning(degrees, scale))
}

pub fn picks_pair(pair: Pair) -> Bool {
  match @subject {
    none => false
    some(:ring(ring)) => pair.has(ring)
    some(:pair(picked)) => pair == picked
  }
}

pub fn picks_ring(index: Int) -> Bool {
  match @subject {
    none => false
    some(:ring(ring)) => screen.layout.plan.are_partners(ring, index)
    some(:pair(pair)) => pair.has(index)
  }
}

pub fn point_at(spot: Spot?) { @pointed_spot = spot }
pub fn point_at_row(pair: Pair?) { @pointed_row = pair }

pub fn choose(choice: Subject?) {
  (@chosen, @pointed_spot, @pointed_row) = (choice, none, none)
}

// The ring that's pressed gets the keys too.
pub fn press(spot: Spot) {
  pressed = ring_under(spot)
  keyboard.give_to(pressed.map(ring => Piece.ring(ring)))
  choose(pressed.map(ring => Subject.ring(ring)))
}

pub fn blur(left: Subject) {
  if @chosen == left { @chosen = none }
}

task clear_for_new_scene {
  restart on screen.current, screen.is_dancing, session.dance, workshop.draft.is_scrambling

  choose(none)
}
