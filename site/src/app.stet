import icons { Icon }
import widgets/shortcuts
import ./band
import ./board { Board }
import ./commands
import ./hand
import ./panel { Panel }
import ./session

var listener = shortcuts.Listener()

view Page() {
  <main on.keydown={press_key(event)} on.pointerup={band.wake()}>
    <header>
      <h1>"Rings Around the Drum Tower"</h1>
      <button
        class="ghost icon"
        aria-label="Sound"
        aria-pressed={not band.is_muted}
        on.click={band.toggle()}
      >
        <Icon name={if band.is_muted { icons.volume_x } else { icons.volume_2 }}/>
      </button>
    </header>
    <div class="stage"><Board key={session.number}/></div>
    <Panel/>
  </main>
}

fn press_key(event: KeyEvent) {
  band.wake()
  if event.key == "Escape" { hand.let_go() }
  if @listener.press(event, commands.keyed) is some(command) { commands.run(command) }
}
