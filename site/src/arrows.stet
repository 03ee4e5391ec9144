// Where an arrow key takes a ring.
import ./geometry { Circle, Point, half_side }
import ./layout { Layout }
import ./magnet

pub table Arrow | key: Str     | dx: Int | dy: Int {
  left          | "ArrowLeft"  | -1      | 0
  right         | "ArrowRight" | 1       | 0
  up            | "ArrowUp"    | 0       | -1
  down          | "ArrowDown"  | 0       | 1
}

pub fn Arrow.of_key(key: Str) -> Arrow? { Arrow.all.first_where(arrow => arrow.key == key) }

// An arrow key has to move a ring further than the magnet can pull it back.
const stride = magnet.pull + 10
const fine_stride = 4

// The ring's center after one press. The magnet has no say in a fine step, or in one that a wall
// cuts short.
pub fn step(layout: Layout, index: Int, arrow: Arrow, is_fine: Bool) -> Point {
  require 0 <= index < layout.rings.size
  spec start = layout.rings[index].center
  spec at_wall = half_side - layout.rings[index].circle().radius

  // The ring never goes against the arrow, or into the houses on any side, or further into them.
  claim toward(arrow, result) >= toward(arrow, start)
  claim every side: Arrow { toward(side, result) <= max(at_wall, toward(side, start)) }

  // It stays put if it has reached the wall ahead, and otherwise it gets somewhere.
  spec room_ahead = at_wall - toward(arrow, start)
  claim if room_ahead <= 0 { result == start } else { toward(arrow, result) > toward(arrow, start) }

  // A step that would cross the wall stops at it.
  claim if 0 < room_ahead < (if is_fine { 4 } else { 40 }) { toward(arrow, result) == at_wall }

  circle = layout.rings[index].circle()
  straight = slide(circle, arrow, is_fine)
  length = (straight.x - circle.center.x).abs() + (straight.y - circle.center.y).abs()
  if length == stride { magnet.settle(layout, index, straight.x, straight.y) } else { straight }
}

// The same with no magnet.
pub fn slide(circle: Circle, arrow: Arrow, is_fine: Bool) -> Point {
  Circle { center, radius } = circle
  room = half_side - radius - center.x * arrow.dx - center.y * arrow.dy
  if room <= 0 { return center }
  length = min(room, if is_fine { fine_stride } else { stride })
  Point { x: center.x + arrow.dx * length, y: center.y + arrow.dy * length }
}

// How far a point is from the tower, toward the wall that an arrow points at.
spec fn toward(arrow: Arrow, point: Point) -> Int {
  match arrow {
    :left => -point.x
    :right => point.x
    :up => -point.y
    :down => point.y
  }
}
