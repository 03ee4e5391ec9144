// Draws what each pair of partners still has to do.
import ./report { Link }
import ./troupe

// A cord from edge to edge, each half in the color of the ring that it leads to.
pub view Cord(link: Link, is_faint: Bool) {
  live half = link.gap / 2

  if link.contact == :apart {
    <g class="cord" class.faint={is_faint} transform={meeting_place(link)}>
      <path class="troupe-{troupe.of(link.pair.second).name}" d="M0 0H{-@half}"/>
      <path class="troupe-{troupe.of(link.pair.first).name}" d="M0 0H{@half}"/>
    </g>
  }
}

// The same with a casing, to be drawn on top. `picked` has all the links that are drawn this way.
pub view PickedCord(link: Link, picked: [Link]) {
  live half = link.gap / 2
  live sag = sag_of(link, picked)

  if link.contact == :apart {
    <g class="cord picked" transform={meeting_place(link)}>
      <path class="edging" d="M{-@half} 0Q0 {2 * @sag} {@half} 0"/>
      <path class="casing" d="M{-@half} 0Q0 {2 * @sag} {@half} 0"/>
      for (ring, end) in [(link.pair.second, -@half), (link.pair.first, @half)] key ring {
        <path class="troupe-{troupe.of(ring).name}" d="M0 {@sag}Q{end / 2} {@sag} {end} 0"/>
      }
    </g>
  }
}

// A cord bows aside from the shorter ones that run along it, which it would otherwise hide.
fn sag_of(link: Link, picked: [Link]) -> Int {
  var offsets = List<F64>()
  for other in picked {
    if other.contact != :apart or other.gap >= link.gap { continue }
    (along, aside) = middle_seen_from(link, other)
    if 0.0 < along < F64(link.gap) and aside.abs() < 30.0 { offsets.push(aside) }
  }

  offsets.size * (if offsets.sum() > 0.0 { -80 } else { 80 })
}

// How far the middle of the other's cord is along this link's, and how far to its right.
fn middle_seen_from(link: Link, other: Link) -> (F64, F64) {
  (reach, bearing) = (F64(other.first.radius + other.gap / 2), degrees(other).to_radians())
  x = F64(other.first.center.x - link.first.center.x) + reach * bearing.cos()
  y = F64(other.first.center.y - link.first.center.y) + reach * bearing.sin()
  angle = degrees(link).to_radians()
  (x * angle.cos() + y * angle.sin() - F64(link.first.radius), y * angle.cos() - x * angle.sin())
}

// Marks how a pair stands, above the rings. A cord may pass under another ring, so distant partners
// each wear a bead of the other's color. The mark for a narrow gap is hollow, so as not to hide it.
pub view Knot(link: Link, is_faint: Bool = false) {
  <g class="knot {link.contact.name}" class.faint={is_faint} transform={meeting_place(link)}>
    match link.contact {
      :apart if link.gap > 80 => {
        <circle
          class="bead troupe-{troupe.of(link.pair.second).name}"
          cx={14 - link.gap / 2}
          r="14"
        />
        <circle
          class="bead troupe-{troupe.of(link.pair.first).name}"
          cx={link.gap / 2 - 14}
          r="14"
        />
      }
      :apart => <circle r="26"/>
      :touching => <Badge sign="M-7 1L-2 6L7 -6" tilt={degrees(link)}/>
      :overlapping => <Badge sign="M-6 -6L6 6M6 -6L-6 6" tilt={degrees(link)}/>
    }
  </g>
}

view Badge(sign: Str, tilt: F64) {
  <circle r="16"/>
  <path d={sign} transform="rotate({-tilt})"/>
}

// Moves the origin to halfway between the edges, with the second ring to its east.
pub fn meeting_place(link: Link) -> Text {
  center = link.first.center
  "translate({center.x} {center.y}) rotate({degrees(link)}) translate({link.first.radius + link.gap / 2})"
}

fn degrees(link: Link) -> F64 {
  link.first.center.angle_to(link.second.center).to_degrees().round_to(2)
}
