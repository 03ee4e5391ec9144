// Draws what each pair of partners still has to do.
import ./report { Link }
import ./troupe

// A cord from edge to edge, each half in the color of the ring that it leads to.
pub view Cord(link: Link) {
  live half = link.gap / 2

  if link.contact == :apart {
    <g class="cord" transform={meeting_place(link)}>
      <path class="troupe-{troupe.of(link.pair.second).name}" d="M0 0H{-@half}"/>
      <path class="troupe-{troupe.of(link.pair.first).name}" d="M0 0H{@half}"/>
    </g>
  }
}

// A mark halfway between the two edges, which is hollow so as not to hide a narrow gap, and becomes
// a tick once they touch.
pub view Knot(link: Link) {
  <g class="knot {link.contact.name}" transform="{meeting_place(link)} rotate({-degrees(link)})">
    <circle r={if link.contact == :apart { 26 } else { 16 }}/>
    if link.contact == :touching { <path d="M-7 1L-2 6L7 -6"/> }
    if link.contact == :overlapping { <path d="M-6 -6L6 6M6 -6L-6 6"/> }
  </g>
}

// Moves the origin to halfway between the edges, with the second ring to its east.
pub fn meeting_place(link: Link) -> Text {
  center = link.first.center
  "translate({center.x} {center.y}) rotate({degrees(link)}) translate({link.first.radius + link.gap / 2})"
}

fn degrees(link: Link) -> F64 {
  link.first.center.angle_to(link.second.center).to_degrees().round_to(2)
}
