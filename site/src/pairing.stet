// A finished square's partners, which are just the rings that touch.
import ./judge { Landmark, Pair, Plan, tower }
import ./layout { Layout }
import ./square { Square }

pub fn layout_of(square: Square) -> Layout {
  Layout {
    plan: plan_of(square),
    maypoles: square.stations.map(station => station.has_maypole),
    rings: square.rings(),
  }
}

pub fn plan_of(square: Square) -> Plan {
  claim every pair in result.partners { pair.first < pair.second < square.stations.size }

  // Rings are partners exactly when they touch.
  claim every a in 0..square.stations.size {
    every b in 0..square.stations.size {
      result.are_partners(a, b) == (a != b and touch(square, a, b))
    }
  }

  var partners = List<Pair>()
  for first in 0..square.stations.size {
    invariant lists_pairs_before(square, partners, first, 0)

    for second in first + 1..square.stations.size {
      invariant lists_pairs_before(square, partners, first, second)

      if square.circle(:ring(first)).contact(square.circle(:ring(second))) == :touching {
        partners.push(Pair { first, second })
      }
    }
  }

  var landmarks: List<Landmark> = [tower]
  for landmark in square.landmarks { landmarks.push(landmark) }
  Plan { partners, landmarks }
}

spec fn touch(square: Square, a: Int, b: Int) -> Bool {
  square.stations[a].ring.circle().contact(square.stations[b].ring.circle()) == :touching
}

spec fn lists_pairs_before(square: Square, pairs: [Pair], first: Int, second: Int) -> Bool {
  (every pair in pairs {
    pair.first < pair.second < square.stations.size and touch(square, pair.first, pair.second)
  })
    and every a in 0..square.stations.size {
      every b in a + 1..square.stations.size {
        if (a < first or (a == first and b < second)) and touch(square, a, b) {
          pairs.has(Pair { first: a, second: b })
        }
      }
    }
}
