// How rings are linked through their partners, as gears are through their teeth. Each function
// takes the number of rings, which the plan doesn't have.
import ./indexes { indexes }
import ./judge { Plan }
import ./puzzle { Spin }

// Each step goes from a ring to one of its partners.
pub spec fn is_route(plan: Plan, route: [Size], from: Int, to: Int) -> Bool {
  route.size > 0
    and route[0] == from
    and route[route.size - 1] == to
    and every i in 1..route.size { plan.are_partners(route[i - 1], route[i]) }
}

spec fn is_linked(plan: Plan, from: Int, to: Int) -> Bool {
  any route: List<Size> { is_route(plan, route, from, to) }
}

pub spec fn are_all_linked(plan: Plan, rings: Size) -> Bool {
  any hub in 0..rings {
    every ring in 0..rings { is_linked(plan, hub, ring) }
  }
}

// A shortest route to each ring, which is empty if there's none.
fn routes_from(plan: Plan, rings: Size, first: Size) -> List<List<Size>> {
  require first < rings
  claim result.size == rings
  claim every ring, route in result { route.is_empty() or is_route(plan, route, first, ring) }

  var routes = List.filled(rings, List<Size>())
  routes[first] = [first]
  for length in 1..rings {
    for from in 0..rings {
      if routes[from].size != length { continue }
      for to in 0..rings {
        if routes[to].is_empty() and plan.are_partners(from, to) {
          routes[to] = routes[from] + [Size(to)]
        }
      }
    }
  }

  routes
}

// The rings that aren't linked to the largest group, or to the first of the largest.
pub fn unlinked(plan: Plan, rings: Size) -> List<Size> {
  claim if result.is_empty() and rings > 0 { are_all_linked(plan, rings) }

  hub = indexes(rings).min_by(first => cut_off_from(plan, rings, first).size) else return []
  cut_off_from(plan, rings, hub)
}

fn cut_off_from(plan: Plan, rings: Size, hub: Size) -> List<Size> {
  require hub < rings
  claim if result.is_empty() {
    every ring in 0..rings { is_linked(plan, hub, ring) }
  }

  routes = routes_from(plan, rings, hub)

  indexes(rings).filter(ring => routes[ring].is_empty())
}

// The rings of a shortest odd cycle, in order.
pub fn odd_loop(plan: Plan, rings: Size) -> List<Size>? {
  var loops = List<List<Size>>()
  for first in 0..rings {
    routes = routes_from(plan, rings, first)
    for pair in plan.partners {
      // Partners who are equally far from a ring would both have to turn the same way.
      (out, back) = (routes[pair.first], routes[pair.second])
      if out.size == back.size and not out.is_empty() { loops.push(out + back[1..].reversed()) }
    }
  }

  // The two routes of a longer one may share their first steps, and then it isn't a cycle.
  loops.min_by(found => found.size)
}

// The way that each ring turns, if they're all linked and there's no odd cycle.
pub fn spins(plan: Plan, rings: Size) -> List<Spin> {
  require rings > 0

  routes_from(plan, rings, 0)
    .map(route => if route.size % 2 == 1 { Spin.clockwise } else { Spin.counterclockwise })
}
