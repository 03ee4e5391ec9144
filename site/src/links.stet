// Draws what each pair of partners still has to do.
import ./report { Link }
import ./troupe

// A cord from edge to edge, each half in the color of the ring that it leads to.
pub view Cord(link: Link, is_faint: Bool) {
  live half = link.gap / 2

  if link.contact == :apart {
    <g class="cord" class.faint={is_faint} transform={meeting_place(link)}>
      <path class="troupe-{troupe.of(link.pair.second).name}" d="M0 0H{-@half}"/>
      <path class="troupe-{troupe.of(link.pair.first).name}" d="M0 0H{@half}"/>
    </g>
  }
}

// Marks how a pair stands, above the rings. A cord may pass under another ring, so distant partners
// each wear a bead of the other's color. The mark for a narrow gap is hollow, so as not to hide it.
pub view Knot(link: Link, is_faint: Bool) {
  <g class="knot {link.contact.name}" class.faint={is_faint} transform={meeting_place(link)}>
    match link.contact {
      :apart if link.gap > 80 => {
        <circle
          class="bead troupe-{troupe.of(link.pair.second).name}"
          cx={14 - link.gap / 2}
          r="14"
        />
        <circle
          class="bead troupe-{troupe.of(link.pair.first).name}"
          cx={link.gap / 2 - 14}
          r="14"
        />
      }
      :apart => <circle r="26"/>
      :touching => <Badge sign="M-7 1L-2 6L7 -6" tilt={degrees(link)}/>
      :overlapping => <Badge sign="M-6 -6L6 6M6 -6L-6 6" tilt={degrees(link)}/>
    }
  </g>
}

view Badge(sign: Str, tilt: F64) {
  <circle r="16"/>
  <path d={sign} transform="rotate({-tilt})"/>
}

// Moves the origin to halfway between the edges, with the second ring to its east.
pub fn meeting_place(link: Link) -> Text {
  center = link.first.center
  "translate({center.x} {center.y}) rotate({degrees(link)}) translate({link.first.radius + link.gap / 2})"
}

fn degrees(link: Link) -> F64 {
  link.first.center.angle_to(link.second.center).to_degrees().round_to(2)
}
