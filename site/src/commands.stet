// What the buttons and the shortcuts do.
import widgets/shortcuts
import ./arranging
import ./dance { Dance }
import ./hand
import ./screen
import ./session
import ./square { Square }
import ./workshop

pub type Command = undo | redo | start_over | hint

pub const keyed: List<shortcuts.Command<Command>> = [
  shortcuts.Command { id: :undo, label: "Undo", keys: "mod+z" },
  shortcuts.Command { id: :redo, label: "Redo", keys: "mod+shift+z" },
]

pub fn is_available(command: Command) -> Bool {
  match screen.current {
    :dance => is_available_in_play(command)
    :workshop =>
      (command == :undo and workshop.can_undo) or (command == :redo and workshop.can_redo)
    :bad_link => false
  }
}

fn is_available_in_play(command: Command) -> Bool {
  match command {
    :undo => session.can_undo and not session.is_solved
    :redo => session.can_redo and not session.is_solved
    :start_over => not session.is_untouched
    :hint => session.next_hint is not none and not session.is_solved
  }
}

pub fn run(command: Command) {
  if not is_available(command) { return }

  let_go()
  is_drafting = screen.current == :workshop
  match command {
    :undo => if is_drafting { workshop.undo() } else { session.undo() }
    :redo => if is_drafting { workshop.redo() } else { session.redo() }
    :start_over => session.start_over()
    :hint => session.show_hint()
  }
}

pub fn open(dance: Dance) {
  if screen.is_playing(dance) { return }
  let_go()
  screen.open(dance)
}

pub fn open_workshop() {
  let_go()
  arranging.choose(none)
  screen.open_workshop()
}

// These four take away the button that was pressed, so they say where the focus goes.
pub fn remix() {
  workshop.remix(Square.of(session.layout))
  open_workshop()
  Window.focus("go-on")
}

pub fn go_on() {
  let_go()
  workshop.go_on()
  Window.focus("go-back")
}

pub fn go_back() {
  let_go()
  workshop.go_back()
  Window.focus("go-on")
}

pub fn finish() {
  open(:homemade(workshop.draft.finish() else return))
  Window.focus("copy-address")
}

// A gesture that's under way was about the square as it stood.
fn let_go() {
  hand.let_go()
  arranging.let_go()
}
