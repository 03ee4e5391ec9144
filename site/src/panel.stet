// The column beside the square: what to do next, the tools and the score.
import icons { Icon }
import ./checklist { Checklist }
import ./chooser { Chooser }
import ./commands { Command }
import ./festival
import ./hand
import ./program
import ./ring { headcount }
import ./session
import ./stars { StarRow }
import ./troupe

pub view Panel() {
  <div class="panel">
    <Heading/>
    <div class="advice" role="status" class.complaint={hand.complaint is not none}>
      if session.is_solved {
        <div class="cheer">
          <strong>"The whole square turns!"</strong><StarRow earned={session.stars}/>
        </div>
      }
      <p>{advice()}</p>
    </div>
    <div class="tools">
      if session.is_solved {
        <button class="primary" on.click={commands.open(program.next(session.number))}>
          "Next dance"<Icon name={icons.arrow_right}/>
        </button>
        <button on.click={festival.toggle_pause()}>
          if festival.is_paused {
            <Icon name={icons.play}/>"Dance"
          } else {
            <Icon name={icons.pause}/>"Pause"
          }
        </button>
      } else {
        <Tool command={:undo} icon={icons.undo_2} label="Undo"/>
        <Tool command={:redo} icon={icons.redo_2} label="Redo"/>
        <Tool command={:hint} icon={icons.lightbulb} label="Hint"/>
      }
      <Tool command={:start_over} icon={icons.rotate_ccw} label="Start over"/>
    </div>
    <dl class="score">
      <div><dt>"dancers"</dt><dd>"{headcount(hand.preview.rings)}"</dd></div>
      <div><dt>"moved"</dt><dd>"{hand.preview.dancers_moved}"</dd></div>
      <div><dt>"par"</dt><dd>"{session.game.puzzle.par()}"</dd></div>
    </dl>
    <Checklist game={hand.preview}/>
  </div>
}

view Heading() {
  var is_choosing = false

  <div class="heading">
    <hgroup>
      <p>{program.billing(session.number)}</p>
      <h2>{program.title(session.number)}</h2>
    </hgroup>
    <button on.click={@is_choosing = true}><Icon name={icons.layout_grid}/>"All dances"</button>
  </div>
  if @is_choosing { <Chooser on.close={@is_choosing = false}/> }
}

view Tool(command: Command, icon: icons.Drawing, label: Str) {
  <button disabled={not commands.is_available(command)} on.click={commands.run(command)}>
    <Icon name={icon}/>{label}
  </button>
}

fn advice() -> Text {
  if session.is_solved { return verdict() }
  if hand.complaint is some(complaint) { return complaint }
  if hand.giver is some(giver) {
    name = troupe.title(giver)
    return "Tap another ring to send it a dancer from {name}. Tap {name} again to stop."
  }

  if not session.hinted.is_empty() {
    return "A dotted circle shows where a ring stands in the dance master's own solution, and with how many dancers."
  }

  "Make every ring just touch its partners. Drag a ring to move it. To resize rings, drag a dancer across, or tap one ring and then another."
}

fn verdict() -> Text {
  (moved, par) = (session.game.dancers_moved, session.game.puzzle.par())
  against_par = if moved < par {
    "{par - moved} under par"
  } else if moved == par {
    "right on par"
  } else {
    "{moved - par} over par"
  }

  hints = if session.hinted.is_empty() {
    "no hints"
  } else {
    session.hinted.size.with_noun("hint", "hints")
  }

  "You moved {moved.with_noun("dancer", "dancers")}, {against_par}, and took {hints}."
}
