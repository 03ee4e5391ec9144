// What the player is in the middle of doing. A gesture changes the game only as it ends, so one
// that's interrupted leaves nothing behind.
import ./game { Game }
import ./geometry { Point }
import ./magnet
import ./picking
import ./session
import ./troupe

// The picture reaches this far from the tower, which takes in the houses beyond the walls.
pub const half_view = 880

// A press becomes a drag once it has moved this many pixels.
const drag_threshold = 6.0

// An arrow key has to move a ring further than the magnet can pull it back.
const stride = magnet.pull + 10
const fine_stride = 4

data Grip { pointer: Int, ring: Int, from: Point, to: Point, is_drag: Bool = false }

var held: Grip? = none

// Why the last thing that the player tried didn't work.
pub var complaint: Text? = none

// The game as it would be if the gesture ended now.
pub live preview = previewed()

fn previewed() -> Game {
  var game = copy session.game
  if @held is some(grip) and grip.is_drag { game.place(grip.ring, landing(grip)) }
  game
}

fn landing(grip: Grip) -> Point {
  center = session.game.rings[grip.ring].center
  magnet.settle(
    session.game,
    grip.ring,
    center.x + grip.to.x - grip.from.x,
    center.y + grip.to.y - grip.from.y,
  )
}

pub fn press(event: PointerEvent) {
  if @held is not none or event.button != 0 { return }
  @complaint = none
  point = point_of(event)
  ring = picking.ring_at(session.game, point) else return
  @held = Grip { pointer: event.id, ring, from: point, to: point }
}

pub fn move(event: PointerEvent) {
  var grip = grip_of(event) else return
  grip.to = point_of(event)
  pixels = F64(grip.from.squared_distance(grip.to)).sqrt() * event.width / F64(2 * half_view)
  if pixels >= drag_threshold { grip.is_drag = true }
  @held = grip
  if grip.is_drag and session.game.has_maypole(grip.ring) { refuse_to_move(grip.ring) }
}

pub fn release(event: PointerEvent) {
  grip = grip_of(event) else return
  @held = none
  if grip.is_drag { session.place(grip.ring, landing(grip)) }
}

pub fn cancel(event: PointerEvent) {
  if grip_of(event) is not none { @held = none }
}

// Drops whatever is under way.
pub fn let_go() {
  @held = none
  @complaint = none
}

// Moves a ring by an arrow key. A fine step does without the magnet.
pub fn nudge(ring: Int, right: Int, down: Int, is_fine: Bool) {
  let_go()
  if session.game.has_maypole(ring) { return refuse_to_move(ring) }
  center = session.game.rings[ring].center
  session.place(
    ring,
    if is_fine {
      Point.nearest(center.x + right * fine_stride, center.y + down * fine_stride)
    } else {
      magnet.settle(session.game, ring, center.x + right * stride, center.y + down * stride)
    },
  )
}

fn refuse_to_move(ring: Int) {
  @held = none
  @complaint = "{troupe.title(ring)} is tied to its maypole. Change its size instead."
}

// A second finger has no say in the first one's gesture.
fn grip_of(event: PointerEvent) -> Grip? {
  grip = try @held
  if grip.pointer == event.id { grip } else { none }
}

fn point_of(event: PointerEvent) -> Point {
  Point.nearest(coordinate(event.x, event.width), coordinate(event.y, event.height))
}

fn coordinate(pixel: F64, size: F64) -> Int {
  ((2.0 * pixel / size - 1.0) * F64(half_view)).round().to_int_clamped()
}
