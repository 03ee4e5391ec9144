// Lists the partners, with the gap of each pair against the tolerance, and anything that's in the
// way.
import icons { Icon }
import ./geometry { tolerance }
import ./layout { Layout }
import ./report { Link }
import ./spotlight
import ./troupe

// A gauge shows this much on each side of the tolerance.
const gauge_margin = 40

pub view Checklist(layout: Layout) {
  live links = report.links(layout)
  live touching = @links.count(link => link.contact == :touching)

  <section aria-label="Partners">
    <h3>"Partners" <span class="tally">"{@touching} of {@links.size} touching"</span></h3>
    <ul class="links">
      for link in @links { <Row link={link}/> }
    </ul>
    <p class="tolerance">
      "Rings touch at a gap of 0 to {tolerance} cm, the width of their pale bands."
    </p>
    <ul class="troubles" aria-label="In the way">
      for i, trouble in report.troubles(layout) key i {
        <li><Icon name={icons.triangle_alert}/>{trouble}</li>
      }
    </ul>
  </section>
}

view Row(link: Link) {
  <li class={link.contact.name} class.picked={spotlight.picks_pair(link.pair)}>
    <button
      class="plain"
      on.pointerenter={if not event.touch { spotlight.point_at_row(link.pair) }}
      on.pointerleave={spotlight.point_at_row(none)}
      on.click={spotlight.choose(:pair(link.pair))}
      on.focus={spotlight.choose(:pair(link.pair))}
      on.blur={spotlight.blur(:pair(link.pair))}
    >
      <span class="swatch troupe-{troupe.of(link.pair.first).name}"></span>
      <span class="swatch troupe-{troupe.of(link.pair.second).name}"></span>
      <span class="names">{link.names()}</span>
      <svg
        class="gauge"
        viewBox="{-gauge_margin - 6} -8 {2 * gauge_margin + tolerance + 12} 16"
        aria-hidden="true"
      >
        <path d="M{-gauge_margin} 0H{tolerance + gauge_margin}"/>
        <rect y="-8" width={tolerance} height="16" rx="2"/>
        <circle cx={link.gap.clamp(-gauge_margin, tolerance + gauge_margin)} r="5"/>
      </svg>
      <span class="state">{link.state()}</span>
    </button>
  </li>
}
