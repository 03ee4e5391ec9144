// The square, with everything that's on it.
import ./arrows { Arrow }
import ./choreography { square_degrees, square_scale }
import ./dancers { ChalkMark, Dancer, DancingRing, Halo }
import ./festival
import ./finale { Clap, Evening }
import ./geometry { half_side }
import ./gesture { half_view, has_no_pointer }
import ./hand
import ./keyboard
import ./links { Cord, Knot, PickedCord }
import ./report
import ./ring { Ring }
import ./scenery { DrawnLandmark, Village }
import ./screen
import ./session
import ./spotlight
import ./troupe

live tilt = square_degrees(festival.beats)

pub view Board() {
  live links = report.links(hand.preview)
  live picked = @links.filter(link => spotlight.picks_pair(link.pair))
  live others = @links.filter(link => not spotlight.picks_pair(link.pair))

  <Ground
    class.dancing={screen.is_dancing}
    on.pointerdown={hand.pointer.press(event)}
    on.pointermove={hand.pointer.move(event)}
    on.pointerup={hand.pointer.release(event)}
    on.pointercancel={hand.pointer.cancel(event)}
    on.pointerleave={spotlight.point_at(none)}
  >
    <g class="square" transform="rotate({@tilt}) scale({square_scale(festival.beats)})">
      <Village/>
      for i, landmark in screen.layout.plan.landmarks key i {
        <DrawnLandmark landmark={landmark}/>
      }
      if screen.is_dancing { <Evening/> }
      for link in @others { <Cord link={link} is_faint={is_aside(link)}/> }
      for i, ring in hand.preview.rings key i {
        if spotlight.picks_ring(i) {
          <Halo around={ring.circle()} class="troupe-{troupe.of(i).name}"/>
        }
      }
      for i, ring in hand.preview.rings key i { <PlayableRing index={i} ring={ring}/> }
      if screen.is_dancing {
        for i, link in @links { <Clap link={link} moment={festival.steps.claps[i]}/> }
      } else {
        if screen.current == :dance {
          for index in session.hinted {
            <ChalkMark index={index} ring={session.game.puzzle.solution[index]}/>
          }
        }
        for link in @others { <Knot link={link} is_faint={is_aside(link)}/> }
        for link in @picked { <PickedCord link={link} picked={@picked}/> }
        for link in @picked { <Knot link={link}/> }
      }
    </g>
    if hand.carried is some(grip) {
      // The dancer stays in sight when the pointer leaves the picture.
      (x, y) = (grip.to.x.clamp(-half_side, half_side), grip.to.y.clamp(-half_side, half_side))
      <g
        class="carried troupe-{troupe.of(grip.target.ring).name}"
        transform="translate({x} {y}) scale(1.6)"
      >
        <Dancer look={grip.target.ring * 2 + (grip.target.dancer else 0)}/>
      </g>
    }
  </Ground>
}

// The picture's frame, in which a unit is a centimeter.
pub view Ground(children: view(), ...svg) {
  <svg
    class="board"
    class.keyed={keyboard.is_in_use}
    viewBox="{-half_view} {-half_view} {2 * half_view} {2 * half_view}"
    role="group"
    aria-label="The village square"
    // The page says where a press puts the focus.
    on.mousedown={event.prevent_default()}
    ...
  >
    children()
  </svg>
}

pub fn ring_label(index: Int, ring: Ring, has_maypole: Bool) -> Text {
  "{troupe.title(index)}, {ring.dancers} dancers{if has_maypole { ", at a maypole" } else { "" }}"
}

// While a ring is being dragged, only its own partners matter.
fn is_aside(link: report.Link) -> Bool { hand.dragged is some(ring) and not link.pair.has(ring) }

// A ring that can be worked by the keyboard too.
view PlayableRing(index: Size, ring: Ring) {
  live has_maypole = hand.preview.has_maypole(index)

  <DancingRing
    index={index}
    ring={ring}
    has_maypole={@has_maypole}
    is_crowded={report.is_crowded(hand.preview, index)}
    is_giver={hand.giver == index}
    lifted={if hand.carried?.target.ring == index { hand.carried?.target.dancer } else { none }}
    turn={if screen.is_dancing { festival.steps.degrees(index, festival.beats) } else { 0.0 }}
    tilt={@tilt}
    id={keyboard.id_of(:ring(index))}
    role="button"
    aria-disabled={screen.is_dancing}
    aria-pressed={hand.giver == index}
    tabindex="0"
    aria-label={ring_label(index, ring, @has_maypole)}
    on.click={if has_no_pointer(event) { hand.click(index) }}
    on.keydown={press_key(index, event)}
    on.focus={spotlight.choose(:ring(index))}
    on.blur={spotlight.blur(:ring(index))}
  />
}

fn press_key(ring: Int, event: KeyEvent) {
  if event.ctrl or event.meta or event.alt { return }
  if Arrow.of_key(event.key) is some(arrow) {
    hand.nudge(ring, arrow, event.shift)
  } else if event.key is "Enter" | " " {
    if not event.repeat { hand.tap(ring) }
  } else {
    return
  }

  spotlight.choose(:ring(ring))
  event.prevent_default()
}
