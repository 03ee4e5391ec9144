// What the player is in the middle of doing. A gesture changes the game only as it ends, so one
// that's interrupted leaves nothing behind.
import ./advice
import ./arrows { Arrow }
import ./festival
import ./geometry { Point }
import ./gesture { Grip, Press, gesture }
import ./keyboard
import ./layout { Layout }
import ./magnet
import ./picking
import ./report
import ./ring { fewest_dancers, transfer }
import ./screen
import ./spotlight { Subject }
import ./square { Piece }
import ./troupe

// `dancer` is the place of the dancer who was gripped, or none for the ring as a whole.
pub data Hold { ring: Int, dancer: Int? }

pub live pointer = gesture<Hold>(
  on.press: reach_for(value),
  on.hover: spotlight.point_at(value),
  on.drag: pull(value),
  on.release: release(value),
)

// The ring that was tapped, which sends a dancer to each ring that's tapped after it.
pub var giver: Int? = none

// Why the last thing that the player tried didn't work.
pub var complaint: Text? = none

// The square as it would be if the gesture ended now.
pub live preview = previewed()

// The ring that's being dragged whole.
pub live dragged = if @pointer.drag?.target.dancer is none {
  @pointer.drag?.target.ring
} else {
  none
}

// A dancer who's been lifted, and isn't yet over a ring that would take them.
pub live carried = if @dragged is none and @preview == screen.layout { @pointer.drag } else { none }

// What there is to say of the gesture, if anything.
pub fn words() -> Text? {
  @complaint else advice.about_giving(troupe.title(try @giver))
}

fn previewed() -> Layout {
  var layout = copy screen.layout
  grip = @pointer.drag else return layout
  Hold { ring, dancer } = grip.target
  if dancer is none {
    layout.rings[ring].center = landing(grip)
  } else if picking.ring_at(layout, grip.to) is some(to) {
    // A refusal is explained only if the dancer is dropped there.
    transfer(edit layout.rings, ring, to) catch _ { return screen.layout }
  }

  layout
}

fn landing(grip: Grip<Hold>) -> Point {
  held = grip.carry(screen.layout.rings[grip.target.ring].center)
  magnet.settle(screen.layout, grip.target.ring, held.x, held.y)
}

// The ring that's pressed gets the keys and the spotlight, even while the square dances.
fn reach_for(press: Press) {
  pressed = festival.ring_under(press.spot)
  keyboard.give_to(pressed.map(ring => Piece.ring(ring)))
  spotlight.choose(pressed.map(ring => Subject.ring(ring)))
  if screen.is_dancing { return }
  @complaint = none
  ring = pressed else return let_go()
  dancer = picking.dancer_at(screen.layout.rings[ring], press.spot)
  @pointer.take_hold(Hold { ring, dancer }, press)
}

fn pull(hold: Hold) {
  @giver = none
  if hold.dancer is none and screen.layout.has_maypole(hold.ring) { refuse_to_move(hold.ring) }
}

fn release(grip: Grip<Hold>) {
  Hold { ring, dancer } = grip.target
  if not grip.is_drag {
    tap(ring)
  } else if dancer is none {
    screen.place(ring, landing(grip))
  } else if picking.ring_at(screen.layout, grip.to) is some(to) and to != ring {
    send(ring, to)
  }
}

// A click with no pointer had no press, which would have handed over the keys.
pub fn click(ring: Size) {
  keyboard.give_to(:ring(ring))
  tap(ring)
}

pub fn tap(ring: Int) {
  if screen.is_dancing { return }
  @pointer.let_go()
  @complaint = none
  match @giver {
    none => @giver = ring
    some(from) if from == ring => @giver = none
    some(from) => send(from, ring)
  }

  // A ring that has nobody to spare can't stay the giver.
  if @giver is some(from) and screen.layout.rings[from].dancers == fewest_dancers {
    @giver = none
    if from == ring { @complaint = report.explain(:too_few_left, from, from) }
  }
}

fn send(from: Int, to: Int) {
  screen.send_dancer(from, to) catch refusal { @complaint = report.explain(refusal, from, to) }
  if screen.is_dancing { let_go() }
}

// Drops whatever is under way.
pub fn let_go() {
  @pointer.let_go()
  @giver = none
  @complaint = none
}

// Moves a ring by an arrow key. One that a wall blocks doesn't even end a gesture.
pub fn nudge(ring: Int, arrow: Arrow, is_fine: Bool) {
  if screen.is_dancing { return }
  if screen.layout.has_maypole(ring) {
    let_go()
    return refuse_to_move(ring)
  }

  center = arrows.step(screen.layout, ring, arrow, is_fine)
  if center == screen.layout.rings[ring].center { return }
  let_go()
  screen.place(ring, center)
}

fn refuse_to_move(ring: Int) {
  @pointer.let_go()
  @complaint = "{troupe.title(ring)} is tied to its maypole. Change its size instead."
}
