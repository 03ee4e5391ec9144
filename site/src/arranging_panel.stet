// The column beside the square, while a finished square is being arranged.
import icons { Icon }
import ./arranging
import ./commands
import ./editing
import ./gesture { has_no_pointer }
import ./guidance
import ./judge { LandmarkKind }
import ./keyboard
import ./pairing { layout_of }
import ./panel_parts { Advice, Column, Heading, Tool, Tools }
import ./readiness { Rule }
import ./report
import ./ring { fewest_dancers, most_dancers }
import ./square { Piece, Station, most_landmarks, most_rings }
import ./title_field { DraftTitleField }

live square = arranging.preview

pub view ArrangingPanel() {
  <Column>
    <Heading billing="Workshop, step 1 of 2" title="The finished square"/>
    <Supplies/>
    <div class="editor" tabindex="-1">
      <Advice>
        if arranging.chosen is some(piece) {
          <Editor piece={piece}/>
        } else {
          <p>
            "Add rings, and drag them together. Those that touch are partners. Tap a ring or a landmark to change it."
          </p>
        }
      </Advice>
    </div>
    <DraftTitleField/>
    <Tools>
      <Tool command={:undo} icon={icons.undo_2} label="Undo"/>
      <Tool command={:redo} icon={icons.redo_2} label="Redo"/>
      <button
        id="go-on"
        class="primary"
        disabled={not readiness.is_ready(@square)}
        on.click={commands.go_on()}
      >
        "Set the start"<Icon name={icons.arrow_right}/>
      </button>
    </Tools>
    <Rules/>
    <Partners/>
  </Column>
}

view Supplies() {
  <div class="supplies">
    <Tools>
      <button
        aria-label="Add a ring"
        disabled={not editing.has_room_for_ring(@square)}
        on.click={
          arranging.add_ring()
          hand_over(event)
        }
      >
        <Icon name={icons.plus}/>"Ring"
      </button>
      for (kind, label) in [(LandmarkKind.tree, "Tree"), (:well, "Well"), (:stall, "Stall")]
          key kind {
        <button
          aria-label="Add a {kind.name}"
          disabled={not editing.has_room_for_landmark(@square)}
          on.click={
            arranging.add_landmark(kind)
            hand_over(event)
          }
        >
          <Icon name={icons.plus}/>{label}
        </button>
      }
    </Tools>
    <p class="tally">
      "{@square.stations.size} of {most_rings} rings, {@square.landmarks.size} of {most_landmarks} landmarks"
    </p>
  </div>
}

// What's added by keyboard takes the focus, ready for the arrows.
fn hand_over(event: PointerEvent) {
  if has_no_pointer(event) and arranging.chosen is some(piece) {
    Window.focus(keyboard.id_of(piece))
  }
}

view Editor(piece: Piece) {
  live name = guidance.name(@square, piece)

  <div class="controls">
    <strong>{@name}</strong>
    <button aria-label="Remove {@name}" on.click={arranging.remove(piece)}>
      <Icon name={icons.trash}/>"Remove"
    </button>
    if piece is :ring(i) { <RingControls index={i} station={@square.stations[i]}/> }
  </div>
}

view RingControls(index: Size, station: Station) {
  live dancers = station.ring.dancers

  <div class="stepper">
    <button
      class="icon"
      aria-label="Fewer dancers"
      disabled={@dancers == fewest_dancers}
      on.click={arranging.add_dancers(index, -1)}
    >
      <Icon name={icons.minus}/>
    </button>
    <span>"{@dancers} dancers"</span>
    <button
      class="icon"
      aria-label="More dancers"
      disabled={@dancers == most_dancers}
      on.click={arranging.add_dancers(index, 1)}
    >
      <Icon name={icons.plus}/>
    </button>
  </div>
  <label>
    <input
      type="checkbox"
      checked={station.has_maypole}
      on.change={arranging.toggle_maypole(index)}
    />
    "Maypole"
  </label>
}

view Rules() {
  <section aria-label="To go on">
    <h3>"To go on"</h3>
    <ul class="rules" aria-live="polite">
      for rule in Rule.all {
        reasons = guidance.reasons(@square, rule)
        <li class.broken={not reasons.is_empty()}>
          <span role="img" aria-label={if reasons.is_empty() { "Done" } else { "Not yet" }}>
            <Icon name={if reasons.is_empty() { icons.check } else { icons.x }}/>
          </span>
          <div>
            {guidance.wording(rule)}
            for i, reason in reasons key i { <p class="reason">{reason}</p> }
          </div>
        </li>
      }
    </ul>
  </section>
}

view Partners() {
  live links = report.links(layout_of(@square))

  <section aria-label="Partners">
    <h3>"Partners" <span class="tally">{@links.size.with_noun("pair", "pairs")}</span></h3>
    <ul class="pairs">
      for link in @links { <li>{link.names()}</li> }
    </ul>
  </section>
}
