// Draws a ring and its dancers.
import math { pi }
import ./geometry { Circle, tolerance }
import ./ring { Count, Ring, radius_per_dancer }
import ./troupe

// `turn` is how many degrees its dancers have gone round, and `tilt` how far the whole square has,
// which its label undoes.
pub view DancingRing(
  index: Int,
  ring: Ring,
  has_maypole: Bool = false,
  is_crowded: Bool,
  is_giver: Bool = false,
  lifted: Int? = none,
  turn: F64 = 0.0,
  tilt: F64 = 0.0,
  ...g,
) {
  live radius = ring.circle().radius

  <g
    class="ring troupe-{troupe.of(index).name}"
    class.tied={has_maypole}
    class.giver={is_giver}
    class.crowded={is_crowded}
    transform="translate({ring.center.x} {ring.center.y})"
    ...
  >
    <circle class="reach" r={@radius + tolerance / 2} stroke-width={tolerance}/>
    <circle class="floor" r={@radius}/>
    <g class="dancers" transform="rotate({turn})">
      for place in 0..ring.dancers {
        <g
          class="place"
          class.lifted={lifted == place}
          style.rotate="{360.0 * F64(place) / F64(ring.dancers)}deg"
        >
          if has_maypole {
            <path class="ribbon" d="M0 0H{ring.dancers * radius_per_dancer}"/>
          }
          <g class="stand" style.translate="{ring.dancers * radius_per_dancer}px">
            <Arms dancers={ring.dancers}/>
            <Dancer look={index * 2 + place}/>
          </g>
        </g>
      }
    </g>
    <g class="label" transform="rotate({-tilt}) scale({label_scale(ring.dancers)})">
      if has_maypole { <circle class="maypole" r="52" pathLength="16"/> }
      <text class="count" y="5">"{ring.dancers}"</text>
      <text class="name" y="28">{troupe.title(index)}</text>
    </g>
  </g>
}

// A label grows with the room inside its ring, which helps most on a phone.
fn label_scale(dancers: Count) -> F64 { min(F64(dancers + 6) / 10.0, 1.5) }

// Picks out a ring or a landmark. It's clear of a ring's band, so the tolerance stays in sight.
pub view Halo(around: Circle, ...g) {
  live radius = around.radius + tolerance + 12

  <g class="halo" transform="translate({around.center.x} {around.center.y})" ...>
    <circle class="edging" r={@radius}/>
    <circle r={@radius}/>
  </g>
}

// A hint, which outlines where a ring could stand and says how many dancers it would have.
pub view ChalkMark(index: Int, ring: Ring) {
  <g
    class="chalk troupe-{troupe.of(index).name}"
    transform="translate({ring.center.x} {ring.center.y})"
  >
    <circle r={ring.circle().radius}/>
    <rect x="-82" y="88" width="164" height="46" rx="23"/>
    <text y="121">"{troupe.title(index)}: {ring.dancers}"</text>
  </g>
}

// A dancer's hands meet their neighbors' halfway, on the circle that they all stand on.
view Arms(dancers: Count) {
  live radius = F64(dancers * radius_per_dancer)
  live x = (@radius * (pi / F64(dancers)).cos() - @radius).round()
  live y = (@radius * (pi / F64(dancers)).sin()).round()

  <path class="arms" d="M{@x} {-@y}Q{-@x} 0 {@x} {@y}"/>
  <circle class="hand" cx={@x} cy={@y} r="7"/>
  <circle class="hand" cx={@x} cy={-@y} r="7"/>
}

// A dancer seen from above, facing west. `look` picks their hair and skin.
pub view Dancer(look: Int) {
  <g class="dancer look-{look % 5}">
    <circle class="skirt" r="25"/>
    <circle class="hem" r="20" pathLength="12"/>
    <ellipse class="shoulders" rx="10" ry="23"/>
    <circle class="face" cx="-4" r="11"/>
    <circle class="hair" cx="1" r="11.5"/>
  </g>
}
