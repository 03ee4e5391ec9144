// The column beside the square: what to do next, the tools and the score.
import icons { Icon }
import ./checklist { Checklist }
import ./commands { Command }
import ./festival
import ./hand
import ./ring { headcount }
import ./session
import ./troupe

pub view Panel() {
  <div class="panel">
    <p class="advice" role="status" class.complaint={hand.complaint is not none}>{advice()}</p>
    <div class="tools">
      if session.is_solved {
        <button on.click={festival.toggle_pause()}>
          if festival.is_paused {
            <Icon name={icons.play}/>"Dance"
          } else {
            <Icon name={icons.pause}/>"Pause"
          }
        </button>
      } else {
        <Tool command={:undo} icon={icons.undo_2} label="Undo"/>
        <Tool command={:redo} icon={icons.redo_2} label="Redo"/>
      }
      <Tool command={:start_over} icon={icons.rotate_ccw} label="Start over"/>
    </div>
    <dl class="score">
      <div><dt>"dancers"</dt><dd>"{headcount(hand.preview.rings)}"</dd></div>
      <div><dt>"moved"</dt><dd>"{hand.preview.dancers_moved}"</dd></div>
      <div><dt>"par"</dt><dd>"{session.game.puzzle.par()}"</dd></div>
    </dl>
    <Checklist game={hand.preview}/>
  </div>
}

view Tool(command: Command, icon: icons.Drawing, label: Str) {
  <button disabled={not commands.is_available(command)} on.click={commands.run(command)}>
    <Icon name={icon}/>{label}
  </button>
}

fn advice() -> Text {
  if session.is_solved { return "The whole square turns!" }
  if hand.complaint is some(complaint) { return complaint }
  if hand.giver is some(giver) {
    name = troupe.title(giver)
    return "Tap another ring to send it a dancer from {name}. Tap {name} again to stop."
  }

  "Make every ring just touch its partners. Drag a ring to move it. To resize rings, drag a dancer across, or tap one ring and then another."
}
