// Draws a finished square at random, a ring at a time, for the maker to scramble. Nothing here is
// trusted, since `Puzzle.of` checks whatever comes of it.
import math { tau }
import random { Rng }
import ./geometry { Circle, Point, tolerance }
import ./judge { Landmark, LandmarkKind, Pair, Plan, tower }
import ./puzzle { Spin }
import ./ring { Count, Ring, radius_for }

// Partners are drawn in the middle of the tolerance, and everything else is given some room, so
// that a solution never hangs on the last centimeter.
const partner_gap = tolerance / 2
const stranger_gap = tolerance + 30
const scenery_gap = 14

pub data Sketch {
  rings: List<Ring> = [],
  spins: List<Spin> = [],
  plan: Plan = Plan { partners: [], landmarks: [tower] },
}

// Lays a chain of rings around the tower. Each of these methods returns false if it finds no room.
pub fn Sketch.add_chain(edit self, edit rng: Rng, length: Int) -> Bool {
  counts = List.filled_by(length, _ => random_count(edit rng))

  // At this distance, one more ring would about close the chain.
  orbit = F64(counts.sum(radius_for) * 2 * (length + 1) / length) / tau
  for dancers in counts {
    clear_of_tower = F64(tower.circle.radius + radius_for(dancers) + scenery_gap)
    distance = max(orbit - 70.0, clear_of_tower) + 140.0 * rng.float()
    last = @rings.size - 1
    is_added = if last < 0 {
      @add(toward(Point {}, tau * rng.float(), distance), dancers, [])
    } else {
      @add(crossing(Point {}, distance, @rings[last].center, @reach(last, dancers)), dancers, [
        last,
      ])
    }

    if not is_added { return false }
  }

  true
}

// Adds a ring that touches both `a` and `b`. They have to turn the same way, so the loop is even.
pub fn Sketch.add_bridge(edit self, edit rng: Rng, a: Size, b: Size) -> Bool {
  require a != b and @spins[a] == @spins[b]

  for _ in 0..8 {
    dancers = random_count(edit rng)
    (from, to) = if rng.chance(0.5) { (a, b) } else { (b, a) }
    center =
      crossing(@rings[from].center, @reach(from, dancers), @rings[to].center, @reach(to, dancers))
    if @add(center, dancers, [a, b]) { return true }
  }

  false
}

// Adds a ring that touches just `partner`.
pub fn Sketch.add_leaf(edit self, edit rng: Rng, partner: Size) -> Bool {
  dancers = random_count(edit rng)
  center = toward(@rings[partner].center, tau * rng.float(), @reach(partner, dancers))
  @add(center, dancers, [partner])
}

// Adds two rings that make a loop of four with a pair of partners.
pub fn Sketch.add_lobe(edit self, edit rng: Rng) -> Bool {
  pair = rng.choice(@plan.partners) else return false
  var trial = copy self
  if not trial.add_leaf(edit rng, pair.first) { return false }
  if not trial.add_bridge(edit rng, trial.rings.size - 1, pair.second) { return false }
  self = trial
  true
}

// Puts something close beside a ring, where it leaves that ring less room to grow or to stray.
pub fn Sketch.add_landmark(edit self, edit rng: Rng, kind: LandmarkKind) -> Bool {
  neighbor = @rings[@random_ring(edit rng)].circle()
  radius = if kind == :tree { 80 + rng.below(40) } else { 60 + rng.below(20) }
  distance = F64(neighbor.radius + radius + 20 + rng.below(25))
  center = toward(neighbor.center, tau * rng.float(), distance) else return false
  circle = Circle { center, radius }
  if not @clears_scenery(circle) { return false }
  if @rings.any(ring => ring.circle().gap(circle) < scenery_gap) { return false }
  @plan.landmarks.push(Landmark { kind, circle })
  true
}

pub fn Sketch.random_ring(self, edit rng: Rng) -> Size { rng.below(@rings.size) }

fn Sketch.add(edit self, center: Point?, dancers: Count, partners: [Size]) -> Bool {
  ring = Ring { center: center else return false, dancers }
  if not @clears_scenery(ring.circle()) { return false }
  for i, other in @rings {
    if not partners.has(i) and ring.circle().gap(other.circle()) < stranger_gap { return false }
  }

  for partner in partners {
    @plan.partners.push(Pair { first: partner, second: @rings.size })
  }

  @spins.push(partners.first().map(partner => @spins[partner].opposite()) else :clockwise)
  @rings.push(ring)
  true
}

fn Sketch.clears_scenery(self, circle: Circle) -> Bool {
  circle.wall_gap() >= scenery_gap
    and @plan.landmarks.all(landmark => circle.gap(landmark.circle) >= scenery_gap)
}

// How far from a ring's center that of a new partner has to be.
fn Sketch.reach(self, index: Int, dancers: Count) -> F64 {
  F64(@rings[index].circle().radius + radius_for(dancers) + partner_gap)
}

// The extremes are left out, so that the limits on a ring's size give nothing away.
fn random_count(edit rng: Rng) -> Count { 5 + rng.below(7) }

// It's none if that's outside the square.
fn toward(from: Point, angle: F64, distance: F64) -> Point? {
  x = try (F64(from.x) + distance * angle.cos()).round().to_int()
  y = try (F64(from.y) + distance * angle.sin()).round().to_int()
  Point { x: try geometry.Coordinate.of(x), y: try geometry.Coordinate.of(y) }
}

// A point at the given distances from `a` and `b`. Of the two, it's the clockwise one, seen from
// `a`.
fn crossing(a: Point, from_a: F64, b: Point, from_b: F64) -> Point? {
  between = F64(a.squared_distance(b)).sqrt()
  cosine = (from_a * from_a + between * between - from_b * from_b) / (2.0 * from_a * between)
  if not (cosine.abs() <= 1.0) { return none }
  toward(a, a.angle_to(b) + cosine.acos(), from_a)
}
