// The button beside a homemade dance's title, and the dialog that it opens.
import icons { Icon }
import widgets/dialog { Dialog }
import ./homemade { Title }
import ./saving { Refusal }
import ./session
import ./title_field { TitleField }

pub view Rename(title: Title) {
  var is_open = false

  // Some browsers don't focus a button that's pressed, and so wouldn't give the focus back to it.
  fn close() {
    @is_open = false
    Window.focus("rename")
  }

  <button id="rename" on.click={@is_open = true}><Icon name={icons.pencil_line}/>"Rename"</button>
  if @is_open { <RenameDialog title={title} on.close={close()}/> }
}

view RenameDialog(title: Title, on.close) {
  var typed: Title = title
  var refusal: Refusal? = none

  fn save() {
    session.rename(@typed) catch reason {
      @refusal = reason
      return
    }

    on.close()
  }

  <Dialog class="renaming" aria-label="Rename this dance" on.close={on.close()}>
    <h2>"Rename this dance"</h2>
    <form on.submit={save()}>
      <TitleField title={@typed} autofocus on.retitle={(@typed, @refusal) = (value, none)}/>
      if @refusal is some(refusal) {
        <p class="alert warning" role="alert">{explain(refusal)}</p>
      }
      <footer>
        <button type="button" on.click={on.close()}>"Cancel"</button>
        <button class="primary">"Save"</button>
      </footer>
    </form>
  </Dialog>
}

table explain(refusal: Refusal) -> Str {
  :title_taken => "You've already played this same dance under that title. Choose another, so that both keep their progress."
  :not_stored  => "This browser wouldn't save the new title, so the dance keeps its old one."
}
