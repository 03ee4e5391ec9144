// How far moving dancers can change the gap between two rings that stay where they are.
import ./ring { Ring, fewest_dancers, headcount, most_dancers }

// Whether it could leave them apart or overlapping. Their gap depends only on how many they have
// between them, so it's enough to try the fewest and the most that the other rings allow.
pub fn can_upset(rings: [Ring], a: Size, b: Size) -> Bool {
  require a < b < rings.size

  (total, others) = (headcount(rings), rings.size - 2)
  fewest = max(2 * fewest_dancers, total - others * most_dancers)
  most = min(2 * most_dancers, total - others * fewest_dancers)
  not touch_with(rings[a], rings[b], fewest) or not touch_with(rings[a], rings[b], most)
}

fn touch_with(a: Ring, b: Ring, dancers: Int) -> Bool {
  (first, second) = (Ring { ..a, dancers: dancers / 2 }, Ring { ..b, dancers: dancers - dancers / 2 })
  first.circle().contact(second.circle()) == :touching
}
