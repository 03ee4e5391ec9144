import widgets/shortcuts
import ./board { Board }
import ./commands
import ./hand
import ./panel { Panel }
import ./session

var listener = shortcuts.Listener()

view Page() {
  <main on.keydown={press_key(event)}>
    <header><h1>"Rings Around the Drum Tower"</h1></header>
    <div class="stage"><Board key={session.number}/></div>
    <Panel/>
  </main>
}

fn press_key(event: KeyEvent) {
  if event.key == "Escape" { hand.let_go() }
  if @listener.press(event, commands.keyed) is some(command) { commands.run(command) }
}
