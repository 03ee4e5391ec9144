import ./board { Board }
import ./checklist { Checklist }
import ./festival
import ./hand
import ./session
import ./troupe

view Page() {
  <main on.keydown.escape={hand.let_go()}>
    <header><h1>"Rings Around the Drum Tower"</h1></header>
    <div class="stage"><Board/></div>
    <div class="panel">
      <p class="advice" role="status" class.complaint={hand.complaint is not none}>{advice()}</p>
      if session.is_solved {
        <button on.click={festival.toggle_pause()}>
          if festival.is_paused { "Dance" } else { "Pause" }
        </button>
      }
      <Checklist game={hand.preview}/>
    </div>
  </main>
}

fn advice() -> Text {
  if session.is_solved { return "The whole square turns!" }
  if hand.complaint is some(complaint) { return complaint }
  if hand.giver is some(giver) {
    name = troupe.title(giver)
    return "Tap another ring to send it a dancer from {name}. Tap {name} again to stop."
  }

  "Make every ring just touch its partners. Drag a ring to move it. Drag a dancer to another ring, or tap one ring and then another, to resize both."
}
