// What's drawn only while the square dances: the dusk, the lanterns and the claps.
import ./festival
import ./geometry { half_side }
import ./links
import ./report { Link }

pub view Evening() {
  <g class="evening">
    <radialGradient id="glow">
      <stop offset="0" stop-color="#ffd27a" stop-opacity=".75"/>
      <stop offset="1" stop-color="#ff9d4a" stop-opacity="0"/>
    </radialGradient>
    <radialGradient id="dusk">
      <stop offset=".07" stop-color="#ffb347" stop-opacity=".1"/>
      <stop offset=".13" stop-color="#c4502a" stop-opacity=".5"/>
      <stop offset=".3" stop-color="#4a1c52" stop-opacity=".74"/>
      <stop offset=".55" stop-color="#12123f" stop-opacity=".8"/>
    </radialGradient>
    <circle fill="url(#dusk)" r="1800"/>
    for side in 0..4 {
      for i in 0..8 {
        <g transform="rotate({side * 90}) translate({i * 200 - half_side} {-half_side})">
          <circle fill="url(#glow)" r="110"/>
          <circle class="lantern" class.red={i % 2 == 0} r="17"/>
        </g>
      }
    }
    <circle class="boom" r={60.0 + 200.0 * since(0.0)} opacity={fading(since(0.0))}/>
  </g>
}

// A burst where two partners meet. `moment` is when in each beat they do.
pub view Clap(link: Link, moment: F64) {
  <g
    class="clap"
    transform="{links.meeting_place(link)} scale({0.6 + 1.6 * since(moment)})"
    opacity={fading(since(moment))}
  >
    <circle r="12"/>
    <circle class="rays" r="38" pathLength="8"/>
  </g>
}

fn since(moment: F64) -> F64 { (festival.beats - moment).floor_mod(1.0) }

// A burst is gone in half a beat, and there's none before the dance has begun.
fn fading(age: F64) -> F64 {
  if age >= festival.beats { 0.0 } else { max(1.0 - 2.0 * age, 0.0) }
}
