// Helps a ring the last few centimeters into place, since the tolerance is only some pixels wide.
// It only chooses where the ring goes, and the judge is as strict as ever.
import ./geometry { Point, half_side, tolerance }
import ./layout { Layout }
import ./ring { Ring, dancers_to_move }

// How far a ring can be pulled from where it's held.
pub const pull = 30
const spacing = 3

// The best center for a ring that's held at (x, y). It's never through a wall.
pub fn settle(layout: Layout, index: Int, x: Int, y: Int) -> Point {
  spec at_wall = half_side - layout.rings[index].circle().radius
  claim result.x.abs() <= at_wall and result.y.abs() <= at_wall
  spec dx = result.x - x.clamp(-at_wall, at_wall)
  spec dy = result.y - y.clamp(-at_wall, at_wall)
  claim dx * dx + dy * dy <= 30 * 30

  held = Point.within_walls(x, y, layout.rings[index].circle().radius)
  var trial = copy layout.rings
  var best = held, best_cost = (Int.max_value(), 0)
  for dy in -pull..=pull by spacing {
    for dx in -pull..=pull by spacing {
      center = Point.nearest(held.x + dx, held.y + dy)
      if center.squared_distance(held) > pull * pull { continue }
      trial[index].center = center
      if trial[index].circle().wall_gap() < 0 { continue }
      faults = layout.plan.faults_of(trial, index).size
      cost = (faults, center.squared_distance(held) + strain(layout, trial, index))
      if cost < best_cost { (best, best_cost) = (center, cost) }
    }
  }

  // If it fits nowhere near, it goes to its place in the goal, where it will once the others do.
  if best_cost.0 > 0 and home(layout, index) is some(center) {
    trial[index].center = center
    is_near = center.squared_distance(held) <= pull * pull
    if is_near and trial[index].circle().wall_gap() >= 0 { return center }
  }

  best
}

// A ring's place in the goal, once every ring has the size for it.
fn home(layout: Layout, index: Int) -> Point? {
  goal = try layout.goal
  if dancers_to_move(layout.rings, goal) == 0 { goal[index].center } else { none }
}

// Draws a ring that already touches a partner toward the middle of the tolerance.
fn strain(layout: Layout, rings: [Ring], index: Int) -> Int {
  var total = 0
  for pair in layout.plan.partners {
    if pair.first != index and pair.second != index { continue }
    off_middle = (rings[pair.first].circle().gap(rings[pair.second].circle()) - tolerance / 2).abs()
    total += 8 * min(off_middle, tolerance / 2).pow(2)
  }

  total
}
