// Decides whether an arrangement of rings fits, and lists what's wrong with one that doesn't.
// A ring is known by its position in the list of rings.
import json { Json }
import ./geometry { Circle, Point, half_side, tolerance }
import ./ring { Ring }

pub type LandmarkKind = tower | tree | well | stall
pub data Landmark { kind: LandmarkKind, circle: Circle }
pub LandmarkKind is Json
pub Landmark is Json

pub const tower = Landmark { kind: :tower, circle: Circle { center: Point {}, radius: 150 } }

pub data Pair { first: Size, second: Size }

pub fn Pair.has(self, ring: Int) -> Bool { @first == ring or @second == ring }

// What a dance asks of its rings.
pub data Plan { partners: List<Pair>, landmarks: List<Landmark> }

pub fn Plan.are_partners(self, a: Int, b: Int) -> Bool {
  claim result == any pair in @partners {
    (pair.first, pair.second) == (a, b) or (pair.first, pair.second) == (b, a)
  }

  @partners.any(
    pair => (pair.first == a and pair.second == b) or (pair.first == b and pair.second == a)
  )
}

pub type Fault =
  | out_of_reach(ring: Int, partner: Int)
  | collision(ring: Int, other: Int)
  | strangers_touch(ring: Int, other: Int)
  | blocked(ring: Int, landmark: Landmark)
  | through_wall(ring: Int)

// Whether a ring has run into something, as opposed to just missing a partner.
pub fn Fault.is_crowding(self) -> Bool { self is not :out_of_reach(_, _) }

// Rings that aren't partners mustn't even touch, since they may be turning the same way.
table fault_between(a: Int, b: Int, contact: geometry.Contact, are_partners: Bool) -> Fault? {
  _ | _ | :overlapping | _     => :collision(a, b)
  _ | _ | :apart       | true  => :out_of_reach(a, b)
  _ | _ | :touching    | false => :strangers_touch(a, b)
  _ | _ | _            | _     => none
}

// What's wrong with the ring at `index`.
pub fn Plan.faults_of(self, rings: [Ring], index: Int) -> List<Fault> {
  require 0 <= index < rings.size
  claim result.is_empty() == ring_fits(self, rings, index)

  circle = rings[index].circle()
  var faults = @scenery_faults(index, circle)
  for other, ring in rings {
    if other == index { continue }
    contact = circle.contact(ring.circle())
    if fault_between(index, other, contact, @are_partners(index, other)) is some(fault) {
      faults.push(fault)
    }
  }

  faults
}

fn Plan.scenery_faults(self, index: Int, circle: Circle) -> List<Fault> {
  claim result.is_empty() == clears_scenery(self, circle)

  var faults = List<Fault>()
  for landmark in @landmarks {
    if circle.contact(landmark.circle) == :overlapping { faults.push(:blocked(index, landmark)) }
  }

  if circle.wall_gap() < 0 { faults.push(:through_wall(index)) }
  faults
}

pub fn Plan.is_met_by(self, rings: [Ring]) -> Bool {
  claim result == fits(self, rings)

  rings.size.all_below(i => @faults_of(rings, i).is_empty())
}

// From here on are the rules of the dance, stated apart from the code that applies them.
pub spec fn fits(plan: Plan, rings: [Ring]) -> Bool {
  every i in 0..rings.size { ring_fits(plan, rings, i) }
}

spec fn ring_fits(plan: Plan, rings: [Ring], i: Int) -> Bool {
  clears_scenery(plan, rings[i].circle())
    and every j in 0..rings.size { pair_fits(plan, rings, i, j) }
}

spec fn pair_fits(plan: Plan, rings: [Ring], i: Int, j: Int) -> Bool {
  (a, b) = (rings[i].circle(), rings[j].circle())
  i == j or (not overlap(a, b) and are_within(tolerance, a, b) == plan.are_partners(i, j))
}

spec fn clears_scenery(plan: Plan, circle: Circle) -> Bool {
  is_inside(circle) and every landmark in plan.landmarks { not overlap(circle, landmark.circle) }
}

spec fn is_inside(circle: Circle) -> Bool {
  -half_side + circle.radius <= circle.center.x <= half_side - circle.radius
    and -half_side + circle.radius <= circle.center.y <= half_side - circle.radius
}

spec fn overlap(a: Circle, b: Circle) -> Bool {
  squared(a.center.x - b.center.x) + squared(a.center.y - b.center.y) < squared(a.radius + b.radius)
}

spec fn are_within(gap: Int, a: Circle, b: Circle) -> Bool {
  squared(a.center.x - b.center.x) + squared(a.center.y - b.center.y)
    <= squared(a.radius + b.radius + gap)
}

spec fn squared(n: Int) -> Int { n * n }
