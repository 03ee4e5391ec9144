// A press on the square, which may become a drag. Play and the workshop each have their own, and
// say what it takes hold of and what comes of letting go.
import ./geometry { Point }
import ./picking { Spot }

// The picture reaches this far from the tower, which takes in the houses beyond the walls.
pub const half_view = 880

// A press becomes a drag once it has moved this many pixels.
const drag_threshold = 6.0

pub data Press { pointer: Int, spot: Spot }
pub data Grip<T> { pointer: Int, target: T, from: Spot, to: Spot, is_drag: Bool = false }

// Where the grip has taken something that was at `start`.
pub fn Grip.carry(self, start: Point) -> Spot {
  Spot { x: start.x + @to.x - @from.x, y: start.y + @to.y - @from.y }
}

pub helper gesture<T: Copy + Owned + Equal>(
  on.press: Press,
  on.hover: Spot,
  on.drag: T,
  on.release: Grip<T>,
) {
  var held: Grip<T>? = none

  pub live drag = if @held?.is_drag == true { @held } else { none }

  pub fn press(event: PointerEvent) {
    is_second_finger = @held is some(grip) and grip.pointer != event.id
    if is_second_finger or event.button != 0 or event.ctrl { return }
    let_go()
    on.press(Press { pointer: event.id, spot: spot_of(event) })
  }

  // The owner calls this from `on.press`, if there's anything there to take.
  pub fn take_hold(target: T, at: Press) {
    @held = Grip { pointer: at.pointer, target, from: at.spot, to: at.spot }
  }

  pub fn move(event: PointerEvent) {
    if @held is none and not event.touch { on.hover(spot_of(event)) }
    var grip = grip_of(event) else return
    grip.to = spot_of(event)
    if has_dragged(grip.from, event) { grip.is_drag = true }
    @held = grip
    if grip.is_drag { on.drag(grip.target) }
  }

  pub fn release(event: PointerEvent) {
    grip = grip_of(event) else return
    let_go()
    on.release(grip)
  }

  pub fn cancel(event: PointerEvent) {
    if grip_of(event) is not none { let_go() }
  }

  pub fn let_go() { @held = none }

  // A second finger has no say in the first one's gesture.
  fn grip_of(event: PointerEvent) -> Grip<T>? {
    grip = try @held
    if grip.pointer == event.id { grip } else { none }
  }

  // A button that's let go in another window may never be reported.
  task let_go_on_leaving {
    loop {
      await Window.wait_for(["blur"])
      let_go()
    }
  }
}

// A screen reader may click with no pointer, and so does a key that presses a button.
pub fn has_no_pointer(click: PointerEvent) -> Bool { click.click_count == 0 and not click.touch }

fn has_dragged(from: Spot, event: PointerEvent) -> Bool {
  to = spot_of(event)
  distance = F64(to.x - from.x).hypot(F64(to.y - from.y))
  distance * event.width / F64(2 * half_view) >= drag_threshold
}

fn spot_of(event: PointerEvent) -> Spot {
  Spot { x: coordinate(event.x, event.width), y: coordinate(event.y, event.height) }
}

fn coordinate(pixel: F64, size: F64) -> Int {
  ((2.0 * pixel / size - 1.0) * F64(half_view)).round().to_int_clamped()
}
