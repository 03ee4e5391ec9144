// The column beside the square, while a dance is being played: what to do next, the tools and the
// score.
import icons { Icon }
import ./advice
import ./checklist { Checklist }
import ./chooser
import ./commands
import ./festival
import ./hand
import ./panel_parts { Advice, Column, Figure, Heading, Score, Tool, Tools }
import ./program
import ./rename { Rename }
import ./ring { dancers_to_move, headcount }
import ./saving
import ./session
import ./share { Share }
import ./stars { StarRow }

pub view PlayPanel() {
  // This counts a dancer who's being held over another ring.
  live moved = session.game.dancers_moved + dancers_to_move(session.game.rings, hand.preview.rings)

  <Column>
    <Heading billing={session.dance.billing()} title={session.dance.title()}>
      if session.dance is :homemade(made) { <Rename title={made.title}/> }
    </Heading>
    if session.dance is :homemade(_) {
      <Share key={"{session.dance.href()}"} dance={session.dance}/>
      if saving.is_unsaved(session.dance) {
        <p class="alert warning" role="alert">
          "This browser wouldn't save this dance, so keep its address."
        </p>
      }
    }
    <Advice role="status" class.complaint={hand.complaint is not none}>
      if session.is_solved {
        <div class="cheer">
          <strong>"The whole square turns!"</strong><StarRow earned={session.stars}/>
        </div>
      }
      <p>{words()}</p>
    </Advice>
    <Tools>
      if session.is_solved {
        <button class="primary" on.click={next_dance()}>
          "Next dance"<Icon name={icons.arrow_right}/>
        </button>
        <button on.click={festival.toggle_pause()}>
          if festival.is_paused {
            <Icon name={icons.play}/>"Dance"
          } else {
            <Icon name={icons.pause}/>"Pause"
          }
        </button>
      } else {
        <Tool command={:undo} icon={icons.undo_2} label="Undo"/>
        <Tool command={:redo} icon={icons.redo_2} label="Redo"/>
        <Tool command={:hint} icon={icons.lightbulb} label="Hint"/>
      }
      <Tool command={:start_over} icon={icons.rotate_ccw} label="Start over"/>
    </Tools>
    if session.is_solved {
      <Tools><button on.click={commands.remix()}><Icon name={icons.pencil}/>"Remix"</button></Tools>
    }
    <Score>
      <Figure name="dancers" number={headcount(hand.preview.rings)}/>
      <Figure name="moved" number={@moved}/>
      <Figure name="par" number={session.game.puzzle.par()}/>
    </Score>
    <Checklist layout={hand.preview}/>
  </Column>
}

fn next_dance() {
  match session.dance {
    :numbered(number) => commands.open(:numbered(program.next(number)))
    :homemade(_) => chooser.open()
  }
}

fn words() -> Text {
  game = session.game
  if session.is_solved {
    return advice.verdict(game.dancers_moved, game.puzzle.par(), session.hinted.size)
  }

  if hand.words() is some(said) { return said }
  if not session.hinted.is_empty() { return advice.about_hints }
  if session.dance == :numbered(1) { advice.lesson(game) } else { advice.reminder }
}
