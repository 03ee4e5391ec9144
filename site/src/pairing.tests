import ./readiness { keeps }
import ./samples { garland, ring_at }
import ./square { Station }

// Poppy has a radius of 168, at (346, 0). The new ring's is 108.
test "rings are partners at a gap of 0 to 20 cm" {
  for (x, is_partner, is_clear) in [
    (621, false, false), (622, true, true), (642, true, true), (643, false, true),
  ] {
    var square = garland()
    square.stations.push(Station { ring: ring_at(x, 0, 4) })
    expect plan_of(square).are_partners(0, 6) == is_partner and keeps(square, :clear) == is_clear
  }
}
