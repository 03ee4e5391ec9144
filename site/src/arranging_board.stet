// The finished square, while it's being arranged in the workshop.
import ./arranging
import ./arrows { Arrow }
import ./board { Ground, ring_label }
import ./clash { clashes_in }
import ./dancers { DancingRing, Halo }
import ./geometry { Point }
import ./gesture { has_no_pointer }
import ./guidance
import ./judge { tower }
import ./keyboard { id_of }
import ./links { Knot }
import ./pairing { layout_of }
import ./readiness
import ./report
import ./scenery { DrawnLandmark, Village }
import ./square { Piece, SmallLandmark, Station }

live square = arranging.preview
live clashes = clashes_in(@square)

pub view ArrangingBoard() {
  <Ground
    on.pointerdown={arranging.pointer.press(event)}
    on.pointermove={arranging.pointer.move(event)}
    on.pointerup={arranging.pointer.release(event)}
    on.pointercancel={arranging.pointer.cancel(event)}
  >
    <Village/>
    <DrawnLandmark landmark={tower}/>
    if arranging.chosen is some(piece) { <Halo around={@square.circle(piece)}/> }
    for i, station in @square.stations key i { <MovableRing index={i} station={station}/> }
    for i, landmark in @square.landmarks key i { <MovableLandmark index={i} landmark={landmark}/> }
    if readiness.odd_loop(@square) is some(rings) {
      <OddLoop centers={rings.map(i => @square.stations[i].ring.center)}/>
    }
    for link in report.links(layout_of(@square)) { <Knot link={link}/> }
  </Ground>
}

fn is_crowded(piece: Piece) -> Bool { @clashes.any(clash => clash.has(piece)) }

view MovableRing(index: Size, station: Station) {
  <DancingRing
    index={index}
    ring={station.ring}
    has_maypole={station.has_maypole}
    is_crowded={is_crowded(:ring(index))}
    id={id_of(:ring(index))}
    role="button"
    aria-pressed={arranging.chosen == :ring(index)}
    tabindex="0"
    aria-label={ring_label(index, station.ring, station.has_maypole)}
    on.click={if has_no_pointer(event) { arranging.click(:ring(index)) }}
    on.keydown={press_key(:ring(index), event)}
  />
}

view MovableLandmark(index: Size, landmark: SmallLandmark) {
  <g
    class="prop"
    class.crowded={is_crowded(:landmark(index))}
    id={id_of(:landmark(index))}
    role="button"
    aria-pressed={arranging.chosen == :landmark(index)}
    tabindex="0"
    aria-label={guidance.name(@square, :landmark(index))}
    on.click={if has_no_pointer(event) { arranging.click(:landmark(index)) }}
    on.keydown={press_key(:landmark(index), event)}
  >
    <DrawnLandmark landmark={landmark}/>
    <circle
      class="rim"
      cx={landmark.circle.center.x}
      cy={landmark.circle.center.y}
      r={landmark.circle.radius}
    />
  </g>
}

// A line from each ring to the next, which stops short of their labels.
view OddLoop(centers: [Point]) {
  <g class="odd-loop">
    for i, from in centers key i {
      to = centers[(i + 1) % centers.size]
      length = from.squared_distance(to).isqrt()
      <g transform="translate({from.x} {from.y}) rotate({from.angle_to(to).to_degrees()})">
        <path class="casing" d="M{length / 5} 0H{length - length / 5}"/>
        <path d="M{length / 5} 0H{length - length / 5}"/>
      </g>
    }
  </g>
}

fn press_key(piece: Piece, event: KeyEvent) {
  if event.ctrl or event.meta or event.alt { return }
  if Arrow.of_key(event.key) is some(arrow) {
    arranging.nudge(piece, arrow, event.shift)
  } else {
    match (event.key[..], piece) {
      ("Enter" | " ", _) => arranging.choose(piece)
      ("Delete" | "Backspace", _) => if not event.repeat { arranging.remove(piece) }
      ("+" | "=", :ring(i)) => arranging.add_dancers(i, 1)
      ("-", :ring(i)) => arranging.add_dancers(i, -1)
      ("m" | "M", :ring(i)) => if not event.repeat { arranging.toggle_maypole(i) }
      else => return
    }
  }

  event.prevent_default()
}
