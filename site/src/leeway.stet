// How far moving dancers can change the gap between two rings that stay where they are.
import ./ring { Ring, fewest_dancers, headcount, most_dancers }

// Whether it could leave them apart or overlapping. Their gap depends only on how many they have
// between them, so it's enough to try the fewest and the most that the other rings allow.
pub fn can_upset(rings: [Ring], a: Size, b: Size) -> Bool {
  require a < b < rings.size
  claim result == any start: List<Ring> { is_upset(rings, start, a, b) }

  (total, others) = (headcount(rings), rings.size - 2)
  fewest = max(2 * fewest_dancers, total - others * most_dancers)
  most = min(2 * most_dancers, total - others * fewest_dancers)
  proof others_within(rings, a, b, 4, 12)

  // Some start has each of those numbers, and no start has fewer or more.
  proof upset_by(rings, a, b, fewest)
  proof upset_by(rings, a, b, most)
  prove every start: List<Ring> {
    if is_upset(rings, start, a, b) {
      not touch_with(rings[a], rings[b], fewest) or not touch_with(rings[a], rings[b], most)
    }
  } by {
    if is_upset(rings, start, a, b) {
      others_within(start, a, b, 4, 12)
      only_the_sum_counts(rings, start, a, b)
      touch_between(rings[a], rings[b], fewest, between(start, a, b), most)
    }
  }

  not touch_with(rings[a], rings[b], fewest) or not touch_with(rings[a], rings[b], most)
}

fn touch_with(a: Ring, b: Ring, dancers: Int) -> Bool {
  (first, second) =
    (Ring { ..a, dancers: dancers / 2 }, Ring { ..b, dancers: dancers - dancers / 2 })
  first.circle().contact(second.circle()) == :touching
}

// `start` has the same dancers, and two rings that haven't moved don't touch.
pub spec fn is_upset(rings: [Ring], start: [Ring], a: Size, b: Size) -> Bool {
  is_reshuffle(rings, start, a, b) and start[a].circle().contact(start[b].circle()) != :touching
}

spec fn is_reshuffle(rings: [Ring], start: [Ring], a: Size, b: Size) -> Bool {
  start.size == rings.size
    and headcount(start) == headcount(rings)
    and a < b < rings.size
    and start[a].center == rings[a].center
    and start[b].center == rings[b].center
}

spec fn between(rings: [Ring], a: Size, b: Size) -> Int { rings[a].dancers + rings[b].dancers }

proof fn only_the_sum_counts(rings: [Ring], start: [Ring], a: Size, b: Size) {
  require is_reshuffle(rings, start, a, b)
  claim is_upset(rings, start, a, b) == not touch_with(rings[a], rings[b], between(start, a, b))
}

proof fn touch_between(a: Ring, b: Ring, fewest: Int, middle: Int, most: Int) {
  require 8 <= fewest <= middle <= most <= 24
  claim if touch_with(a, b, fewest) and touch_with(a, b, most) { touch_with(a, b, middle) }
}

proof fn upset_by(rings: [Ring], a: Size, b: Size, wanted: Int) {
  require a < b < rings.size and 8 <= wanted <= 24
  require 4 * (rings.size - 2) <= headcount(rings) - wanted <= 12 * (rings.size - 2)
  claim if not touch_with(rings[a], rings[b], wanted) {
    any start: List<Ring> { is_upset(rings, start, a, b) }
  }

  can_share(rings, a, b, wanted)
  prove every start: List<Ring> {
    if is_reshuffle(rings, start, a, b)
        and between(start, a, b) == wanted
        and not touch_with(rings[a], rings[b], wanted) {
      is_upset(rings, start, a, b)
    }
  } by {
    if is_reshuffle(rings, start, a, b) { only_the_sum_counts(rings, start, a, b) }
  }
}

proof fn others_within(rings: [Ring], a: Size, b: Size, low: Int, high: Int) {
  require a < b < rings.size
  require every i in 0..rings.size { i == a or i == b or low <= rings[i].dancers <= high }
  claim low * (rings.size - 2) <= headcount(rings) - between(rings, a, b) <= high * (rings.size - 2)

  // The sum over the others is a sum of that many counts.
  sum_without(rings, b, ring => ring.dancers)
  sum_without(rings.without(b), a, ring => ring.dancers)
  sum_bounds(rings.without(b).without(a), ring => ring.dancers, low, high)
}

// Two rings can have any number between them that leaves the others within their limits.
proof fn can_share(rings: [Ring], a: Size, b: Size, wanted: Int) {
  require a < b < rings.size and 8 <= wanted <= 24
  require 4 * (rings.size - 2) <= headcount(rings) - wanted <= 12 * (rings.size - 2)
  claim any start: List<Ring> {
    is_reshuffle(rings, start, a, b) and between(start, a, b) == wanted
  }

  decreases (wanted - between(rings, a, b)).abs()

  if between(rings, a, b) < wanted {
    if every i in 0..rings.size { i == a or i == b or rings[i].dancers == 4 } {
      others_within(rings, a, b, 4, 4)
    }

    from = range_list(0, rings.size).first_where(i => i != a and i != b and rings[i].dancers > 4)
      else return
    can_share(moved(rings, from, if rings[a].dancers < 12 { a } else { b }), a, b, wanted)
  } else if between(rings, a, b) > wanted {
    if every i in 0..rings.size { i == a or i == b or rings[i].dancers == 12 } {
      others_within(rings, a, b, 12, 12)
    }

    to = range_list(0, rings.size).first_where(i => i != a and i != b and rings[i].dancers < 12)
      else return
    can_share(moved(rings, if rings[a].dancers > 4 { a } else { b }, to), a, b, wanted)
  }
}

spec fn moved(rings: [Ring], from: Int, to: Int) -> List<Ring> {
  require 0 <= from < rings.size and 0 <= to < rings.size and from != to
  require rings[from].dancers > 4 and rings[to].dancers < 12

  var after = rings.list()
  after[from].dancers -= 1
  after[to].dancers += 1
  after
}
