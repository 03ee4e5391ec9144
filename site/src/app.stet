import icons { Icon }
import widgets/shortcuts
import ./arranging
import ./bad_link { BadLink }
import ./band
import ./board { Board }
import ./chooser { Chooser }
import ./commands
import ./drafting_board { DraftingBoard }
import ./hand
import ./help { Help }
import ./keyboard
import ./notice { Notice }
import ./panel { Panel }
import ./scrambling { ScramblingPanel }
import ./screen
import ./session
import ./spotlight
import ./workbench { ArrangingPanel }
import ./workshop

var shows_help = false
var listener = shortcuts.Listener()

view Page() {
  <main
    class.bare={screen.current == :bad_link}
    on.keydown={press_key(event)}
    on.pointerup={band.wake()}
  >
    <header>
      <h1>"Rings Around the Drum Tower"</h1>
      <button
        class="ghost icon"
        aria-label="Sound"
        aria-pressed={not band.is_muted}
        on.click={band.toggle()}
      >
        <Icon name={if band.is_muted { icons.volume_x } else { icons.volume_2 }}/>
      </button>
      <button class="ghost icon" aria-label="How to play" on.click={@shows_help = true}>
        <Icon name={icons.circle_help}/>
      </button>
    </header>
    match screen.current {
      :dance => {
        <div class="stage"><Board key={session.opened_as}/></div>
        <Panel/>
      }
      :workshop if workshop.draft.is_scrambling => {
        <div class="stage"><Board/></div>
        <ScramblingPanel/>
      }
      :workshop => {
        <div class="stage"><DraftingBoard/></div>
        <ArrangingPanel/>
      }
      :bad_link => <BadLink/>
    }
    if chooser.is_open { <Chooser/> }
    if @shows_help { <Help on.close={@shows_help = false}/> }
    <Notice/>
  </main>
}

fn press_key(event: KeyEvent) {
  band.wake()
  keyboard.note_key()
  if event.key == "Escape" {
    hand.let_go()
    spotlight.choose(none)
    arranging.choose(none)
  }

  if @listener.press(event, commands.keyed) is some(command) { commands.run(command) }
}
