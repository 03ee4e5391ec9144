// What the player is in the middle of doing. A gesture changes the game only as it ends, so one
// that's interrupted leaves nothing behind.
import ./advice
import ./arrows { Arrow }
import ./geometry { Point }
import ./layout { Layout }
import ./magnet
import ./picking { Spot }
import ./report
import ./ring { fewest_dancers, transfer }
import ./screen
import ./spotlight
import ./troupe

// The picture reaches this far from the tower, which takes in the houses beyond the walls.
pub const half_view = 880

// A press becomes a drag once it has moved this many pixels.
const drag_threshold = 6.0

// `dancer` is the place of the dancer who was gripped, or none for the ring as a whole.
pub data Grip { pointer: Int, ring: Int, dancer: Int?, from: Spot, to: Spot, is_drag: Bool = false }

var held: Grip? = none

// The ring that was tapped, which sends a dancer to each ring that's tapped after it.
pub var giver: Int? = none

// Why the last thing that the player tried didn't work.
pub var complaint: Text? = none

// The square as it would be if the gesture ended now.
pub live preview = previewed()

live drag = if @held?.is_drag == true { @held } else { none }

// The ring that's being dragged whole.
pub live dragged = if @drag?.dancer is none { @drag?.ring } else { none }

// A dancer who's been lifted, and isn't yet over a ring that would take them.
pub live carried = if @dragged is none and @preview == screen.layout { @drag } else { none }

// What there is to say of the gesture, if anything.
pub fn words() -> Text? {
  @complaint else advice.about_giving(troupe.title(try @giver))
}

fn previewed() -> Layout {
  var layout = copy screen.layout
  grip = @drag else return layout
  if grip.dancer is none {
    layout.rings[grip.ring].center = landing(grip)
  } else if picking.ring_at(layout, grip.to) is some(to) {
    // A refusal is explained only if the dancer is dropped there.
    transfer(edit layout.rings, grip.ring, to) catch _ { return screen.layout }
  }

  layout
}

fn landing(grip: Grip) -> Point {
  center = screen.layout.rings[grip.ring].center
  magnet.settle(
    screen.layout,
    grip.ring,
    center.x + grip.to.x - grip.from.x,
    center.y + grip.to.y - grip.from.y,
  )
}

pub fn press(event: PointerEvent) {
  is_second_finger = @held is some(grip) and grip.pointer != event.id
  if is_second_finger or event.button != 0 or event.ctrl { return }
  spot = spot_of(event)
  spotlight.press(spot)
  if screen.is_dancing { return }
  @complaint = none
  ring = picking.ring_at(screen.layout, spot) else return let_go()
  dancer = picking.dancer_at(screen.layout.rings[ring], spot)
  @held = Grip { pointer: event.id, ring, dancer, from: spot, to: spot }
}

pub fn move(event: PointerEvent) {
  if @held is none and not event.touch { spotlight.point_at(spot_of(event)) }
  var grip = grip_of(event) else return
  grip.to = spot_of(event)
  if has_dragged(grip.from, event) { grip.is_drag = true }
  @held = grip
  if not grip.is_drag { return }
  @giver = none
  if grip.dancer is none and screen.layout.has_maypole(grip.ring) { refuse_to_move(grip.ring) }
}

pub fn release(event: PointerEvent) {
  grip = grip_of(event) else return
  @held = none
  if not grip.is_drag {
    tap(grip.ring)
  } else if grip.dancer is none {
    screen.place(grip.ring, landing(grip))
  } else if picking.ring_at(screen.layout, grip.to) is some(to) and to != grip.ring {
    send(grip.ring, to)
  }
}

pub fn tap(ring: Int) {
  if screen.is_dancing { return }
  @held = none
  @complaint = none
  match @giver {
    none => @giver = ring
    some(from) if from == ring => @giver = none
    some(from) => send(from, ring)
  }

  // A ring that has nobody to spare can't stay the giver.
  if @giver is some(from) and screen.layout.rings[from].dancers == fewest_dancers {
    @giver = none
    if from == ring { @complaint = report.explain(:too_few_left, from, from) }
  }
}

fn send(from: Int, to: Int) {
  screen.send_dancer(from, to) catch refusal { @complaint = report.explain(refusal, from, to) }
  if screen.is_dancing { let_go() }
}

pub fn cancel(event: PointerEvent) {
  if grip_of(event) is not none { @held = none }
}

// A button that's let go in another window may never be reported.
task let_go_on_leaving {
  loop {
    await Window.wait_for(["blur"])
    @held = none
  }
}

// Drops whatever is under way.
pub fn let_go() {
  @held = none
  @giver = none
  @complaint = none
}

// Moves a ring by an arrow key. One that a wall blocks doesn't even end a gesture.
pub fn nudge(ring: Int, arrow: Arrow, is_fine: Bool) {
  if screen.is_dancing { return }
  if screen.layout.has_maypole(ring) {
    let_go()
    return refuse_to_move(ring)
  }

  center = arrows.step(screen.layout, ring, arrow, is_fine)
  if center == screen.layout.rings[ring].center { return }
  let_go()
  screen.place(ring, center)
}

fn refuse_to_move(ring: Int) {
  @held = none
  @complaint = "{troupe.title(ring)} is tied to its maypole. Change its size instead."
}

// A second finger has no say in the first one's gesture.
fn grip_of(event: PointerEvent) -> Grip? {
  grip = try @held
  if grip.pointer == event.id { grip } else { none }
}

pub fn has_dragged(from: Spot, event: PointerEvent) -> Bool {
  to = spot_of(event)
  distance = F64(to.x - from.x).hypot(F64(to.y - from.y))
  distance * event.width / F64(2 * half_view) >= drag_threshold
}

pub fn spot_of(event: PointerEvent) -> Spot {
  Spot { x: coordinate(event.x, event.width), y: coordinate(event.y, event.height) }
}

fn coordinate(pixel: F64, size: F64) -> Int {
  ((2.0 * pixel / size - 1.0) * F64(half_view)).round().to_int_clamped()
}
