// A ring of dancers. It stores no size, so its size can only come from its count.
import json { Json }
import ./geometry { Circle, Point, Radius }

pub const fewest_dancers = 4
pub const most_dancers = 12

// Each dancer adds this to the radius of the circle that they stand on, and so spans 126 cm of it.
pub const radius_per_dancer = 20

// A ring's edge is this far outside that circle, to leave room for skirts and elbows.
pub const elbow_room = 28

pub type Count = Int where fewest_dancers <= it <= most_dancers
pub data Ring { center: Point, dancers: Count }
pub Ring is Json

pub fn radius_for(dancers: Count) -> Radius { dancers * radius_per_dancer + elbow_room }

pub fn Ring.circle(self) -> Circle {
  claim result.center == @center and result.radius == 28 + 20 * @dancers

  Circle { center: @center, radius: radius_for(@dancers) }
}

pub fn headcount(rings: [Ring]) -> Int { rings.sum(ring => ring.dancers) }

// How many dancers have to leave a ring of `before`, for each ring to have its count in `after`.
pub spec fn dancers_between(before: [Ring], after: [Ring]) -> Int {
  require before.size == after.size

  range_list(0, before.size).sum(i => max(0, before[i].dancers - after[i].dancers))
}

// The same, for code to call.
pub fn dancers_to_move(before: [Ring], after: [Ring]) -> Int {
  require before.size == after.size
  claim result == dancers_between(before, after)

  var moved = 0
  for i, ring in before { moved += max(0, ring.dancers - after[i].dancers) }
  moved
}

pub type Refusal = same_ring | too_few_left | ring_is_full

// Sends one dancer from one ring to another.
pub fn transfer(edit rings: List<Ring>, from: Int, to: Int) {
  require 0 <= from < rings.size and 0 <= to < rings.size

  if from == to { fail Refusal.same_ring }
  if rings[from].dancers == fewest_dancers { fail Refusal.too_few_left }
  if rings[to].dancers == most_dancers { fail Refusal.ring_is_full }
  rings[from].dancers -= 1
  rings[to].dancers += 1
}

pub proof fn size_follows_from_count(a: Ring, b: Ring) {
  claim (a.circle().radius == b.circle().radius) == (a.dancers == b.dancers)
  claim (a.circle().radius < b.circle().radius) == (a.dancers < b.dancers)
}

expect radius_for(4) == 108 and radius_for(12) == 268
