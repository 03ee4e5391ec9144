import icons { Icon }
import widgets/shortcuts
import ./arranging
import ./arranging_board { ArrangingBoard }
import ./arranging_panel { ArrangingPanel }
import ./bad_link { BadLink }
import ./board { Board }
import ./chooser { Chooser }
import ./commands
import ./hand
import ./help { Help }
import ./keyboard
import ./music
import ./notice { Notice }
import ./play_panel { PlayPanel }
import ./scrambling_panel { ScramblingPanel }
import ./screen
import ./session
import ./spotlight
import ./workshop

var shows_help = false
var listener = shortcuts.Listener()

view Page() {
  <main
    class.bare={screen.current == :bad_link}
    on.keydown={press_key(event)}
    on.pointerup={music.wake()}
  >
    <header>
      <h1>"Rings Around the Drum Tower"</h1>
      <button
        class="ghost icon"
        aria-label="Sound"
        aria-pressed={not music.is_muted}
        on.click={music.toggle()}
      >
        <Icon name={if music.is_muted { icons.volume_x } else { icons.volume_2 }}/>
      </button>
      <button class="ghost icon" aria-label="How to play" on.click={@shows_help = true}>
        <Icon name={icons.circle_help}/>
      </button>
    </header>
    match screen.current {
      :dance => {
        <div class="stage"><Board key={session.opened_as}/></div>
        <PlayPanel/>
      }
      :workshop if workshop.draft.is_scrambling => {
        <div class="stage"><Board/></div>
        <ScramblingPanel/>
      }
      :workshop => {
        <div class="stage"><ArrangingBoard/></div>
        <ArrangingPanel/>
      }
      :bad_link => <BadLink/>
    }
    if chooser.is_open { <Chooser/> }
    if @shows_help { <Help on.close={@shows_help = false}/> }
    <Notice/>
  </main>
}

fn press_key(event: KeyEvent) {
  music.wake()
  keyboard.note_key()
  if event.key == "Escape" {
    hand.let_go()
    spotlight.choose(none)
    arranging.choose(none)
  }

  if @listener.press(event, commands.keyed) is some(command) { commands.run(command) }
}
