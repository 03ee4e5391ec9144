// What the maker of a dance is in the middle of doing to its finished square. As in play, a gesture
// changes the draft only as it ends.
import ./arrows { Arrow }
import ./editing
import ./geometry { Point }
import ./gesture { Grip, Press, gesture }
import ./judge { LandmarkKind }
import ./keyboard
import ./placing
import ./square { Piece, Square }
import ./workshop

live square = workshop.draft.square

pub live pointer = gesture<Piece>(on.press: reach_for(value), on.release: release(value))

// The piece that's marked, which the panel's controls change. It's none while Undo has taken the
// latest choice away.
pub live chosen = if @choice is some(piece) and @square.pieces().has(piece) { piece } else { none }
var choice: Piece? = none

// The square as it would be if the gesture ended now.
pub live preview = previewed()

fn previewed() -> Square {
  var moved = copy @square
  if @pointer.drag is some(grip) { editing.place(edit moved, grip.target, landing(grip)) }
  moved
}

fn landing(grip: Grip<Piece>) -> Point {
  held = grip.carry(@square.circle(grip.target).center)
  placing.settle(@square, grip.target, held.x, held.y)
}

fn reach_for(press: Press) {
  click(placing.piece_at(@square, press.spot))
  if @chosen is some(piece) { @pointer.take_hold(piece, press) }
}

fn release(grip: Grip<Piece>) {
  if grip.is_drag { place(grip.target, landing(grip)) }
}

// A piece that's clicked, with a pointer or without, gets the keys too.
pub fn click(piece: Piece?) {
  choose(piece)
  keyboard.give_to(piece)
}

pub fn let_go() { @pointer.let_go() }

// Every change begins with this, and so ends any drag.
pub fn choose(piece: Piece?) {
  let_go()
  @choice = piece
}

fn place(piece: Piece, center: Point) {
  workshop.rearrange(it => editing.place(edit it, piece, center))
}

pub fn nudge(piece: Piece, arrow: Arrow, is_fine: Bool) {
  choose(piece)
  place(piece, placing.step(@square, piece, arrow, is_fine))
}

pub fn add_ring() {
  choose(:ring(@square.stations.size))
  workshop.rearrange(it => editing.add_ring(edit it))
}

pub fn add_landmark(kind: LandmarkKind) {
  choose(:landmark(@square.landmarks.size))
  workshop.rearrange(it => editing.add_landmark(edit it, kind))
}

pub fn remove(piece: Piece) {
  choose(none)
  workshop.rearrange(it => editing.remove(edit it, piece))
}

pub fn add_dancers(ring: Size, more: Int) {
  choose(:ring(ring))
  workshop.rearrange(it => editing.add_dancers(edit it, ring, more))
}

pub fn toggle_maypole(ring: Size) {
  choose(:ring(ring))
  workshop.rearrange(it => editing.toggle_maypole(edit it, ring))
}
