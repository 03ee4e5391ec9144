// What a finished square has to have, before a start can be set for it.
import ./clash { clashes_in, is_clear }
import ./judge { Pair }
import ./leeway
import ./linkage
import ./pairing { plan_of }
import ./ring { Ring }
import ./square { Square }

pub const fewest_rings = 3

pub type Rule =
  | linked      // It has enough rings, and they're all linked through partners.
  | clear       // Nothing overlaps, or runs into the houses.
  | upsettable  // Moving dancers could leave two partners at maypoles apart or overlapping.
  | even        // It has no odd cycle.

pub fn keeps(square: Square, rule: Rule) -> Bool {
  match rule {
    :linked => square.stations.size >= fewest_rings and unlinked(square).is_empty()
    :clear => clashes_in(square).is_empty()
    :upsettable =>
      tied_partners(square).any(pair => leeway.can_upset(square.rings(), pair.first, pair.second))
    :even => odd_loop(square) is none
  }
}

pub fn is_ready(square: Square) -> Bool {
  claim if result {
    3 <= square.stations.size <= 10 and square.landmarks.size <= 8
  }

  claim if result {
    linkage.are_all_linked(plan_of(square), square.stations.size) and is_clear(square)
  }

  // Two partners have maypoles, and moving dancers could leave them apart or overlapping.
  claim if result {
    any pair in plan_of(square).partners {
      square.stations[pair.first].has_maypole
        and square.stations[pair.second].has_maypole
        and any start: List<Ring> {
          leeway.is_upset(square.rings(), start, pair.first, pair.second)
        }
    }
  }

  Rule.all.all(rule => keeps(square, rule))
}

pub fn unlinked(square: Square) -> List<Size> {
  linkage.unlinked(plan_of(square), square.stations.size)
}

pub fn odd_loop(square: Square) -> List<Size>? {
  linkage.odd_loop(plan_of(square), square.stations.size)
}

pub fn tied_partners(square: Square) -> List<Pair> {
  plan_of(square).partners.filter(
    pair => square.stations[pair.first].has_maypole and square.stations[pair.second].has_maypole
  )
}

// The rule about maypoles turns away no square that has a start, wherever its other rings stand.
pub proof fn any_start_will_do(square: Square, start: [Ring], pair: Pair) {
  require tied_partners(square).has(pair)
  require leeway.is_upset(square.rings(), start, pair.first, pair.second)
  claim keeps(square, :upsettable)
}
