// The column beside the square, while a dance's start is being set.
import icons { Icon }
import ./advice
import ./checklist { Checklist }
import ./commands
import ./hand
import ./panel_parts { Advice, Column, Figure, Heading, Score, Tool, Tools }
import ./ring { dancers_to_move, headcount }
import ./title_field { DraftTitleField }
import ./workshop

pub view ScramblingPanel() {
  live is_refused = workshop.draft.finish() is none

  <Column>
    <Heading billing="Workshop, step 2 of 2" title="The start"/>
    <Advice role="status" class.complaint={hand.complaint is not none}>
      <p>{hand.words() else advice.about_scrambling}</p>
    </Advice>
    <Score>
      <Figure name="dancers" number={headcount(hand.preview.rings)}/>
      <Figure
        name="par"
        number={dancers_to_move(hand.preview.rings, workshop.draft.square.rings())}
      />
    </Score>
    <DraftTitleField/>
    <Tools>
      <button id="go-back" on.click={commands.go_back()}>
        <Icon name={icons.arrow_left}/>"Back"
      </button>
      <Tool command={:undo} icon={icons.undo_2} label="Undo"/>
      <Tool command={:redo} icon={icons.redo_2} label="Redo"/>
      <button class="primary" disabled={@is_refused} on.click={commands.finish()}>
        "Finish"<Icon name={icons.check}/>
      </button>
    </Tools>
    if @is_refused {
      <p class="refusal" role="status">{advice.about_finishing}</p>
    }
    <Checklist layout={hand.preview}/>
  </Column>
}
