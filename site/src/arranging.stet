// What the maker of a dance is in the middle of doing to its finished square. As in play, a gesture
// changes the draft only as it ends.
import ./arrows { Arrow }
import ./geometry { Point }
import ./hand { spot_of }
import ./judge { Landmark }
import ./keyboard
import ./picking { Spot }
import ./placing
import ./square { Piece, Square }
import ./workshop

data Grip { pointer: Int, piece: Piece, from: Spot, to: Spot, is_drag: Bool = false }

var held: Grip? = none
var last_touched: Piece? = none

live square = workshop.draft.square

// The piece that the panel's controls change. Undo may have taken it away.
pub live selected = if @last_touched is some(piece) and @square.pieces().has(piece) {
  piece
} else {
  none
}

// The square as it would be if the gesture ended now.
pub live preview = previewed()

fn previewed() -> Square {
  var moved = copy @square
  if @held is some(grip) and grip.is_drag { moved.place(grip.piece, landing(grip)) }
  moved
}

fn landing(grip: Grip) -> Point {
  center = @square.circle(grip.piece).center
  placing.settle(
    @square,
    grip.piece,
    center.x + grip.to.x - grip.from.x,
    center.y + grip.to.y - grip.from.y,
  )
}

pub fn press(event: PointerEvent) {
  is_second_finger = @held is some(grip) and grip.pointer != event.id
  if is_second_finger or event.button != 0 or event.ctrl { return }
  spot = spot_of(event)
  choose(placing.piece_at(@square, spot))
  @held = Grip { pointer: event.id, piece: @selected else return, from: spot, to: spot }
}

pub fn move(event: PointerEvent) {
  var grip = grip_of(event) else return
  grip.to = spot_of(event)
  if hand.has_dragged(grip.from, event) { grip.is_drag = true }
  @held = grip
}

pub fn release(event: PointerEvent) {
  grip = grip_of(event) else return
  @held = none
  if grip.is_drag { place(grip.piece, landing(grip)) }
}

pub fn cancel(event: PointerEvent) {
  if grip_of(event) is not none { @held = none }
}

// A second finger has no say in the first one's gesture.
fn grip_of(event: PointerEvent) -> Grip? {
  grip = try @held
  if grip.pointer == event.id { grip } else { none }
}

// A button that's let go in another window may never be reported.
task let_go_on_leaving {
  loop {
    await Window.wait_for(["blur"])
    let_go()
  }
}

pub fn let_go() { @held = none }

// Every other change begins with this, and so ends any drag.
pub fn select(piece: Piece?) {
  let_go()
  @last_touched = piece
}

// A piece that's pressed gets the keys too.
pub fn choose(piece: Piece?) {
  select(piece)
  keyboard.give_to(piece)
}

fn place(piece: Piece, center: Point) { workshop.rearrange(it => it.place(piece, center)) }

pub fn nudge(piece: Piece, arrow: Arrow, is_fine: Bool) {
  select(piece)
  place(piece, placing.step(@square, piece, arrow, is_fine))
}

pub fn add_ring() {
  select(:ring(@square.stations.size))
  workshop.rearrange(it => it.add_ring())
}

pub fn add_prop(kind: Landmark) {
  select(:prop(@square.props.size))
  workshop.rearrange(it => it.add_prop(kind))
}

pub fn remove(piece: Piece) {
  select(none)
  workshop.rearrange(it => it.remove(piece))
}

pub fn add_dancers(ring: Size, more: Int) {
  select(:ring(ring))
  workshop.rearrange(it => it.add_dancers(ring, more))
}

pub fn toggle_maypole(ring: Size) {
  select(:ring(ring))
  workshop.rearrange(it => it.stations[ring].has_maypole = not it.stations[ring].has_maypole)
}
