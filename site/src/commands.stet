// What the buttons and the shortcuts do.
import widgets/shortcuts
import ./arranging
import ./dance { Dance }
import ./hand
import ./screen
import ./session
import ./workshop

pub type Command = undo | redo | start_over | hint

pub const keyed: List<shortcuts.Command<Command>> = [
  shortcuts.Command { id: :undo, label: "Undo", keys: "mod+z" },
  shortcuts.Command { id: :redo, label: "Redo", keys: "mod+shift+z" },
]

pub fn is_available(command: Command) -> Bool {
  match screen.current {
    :dance => is_available_in_play(command)
    :workshop =>
      (command == :undo and workshop.can_undo) or (command == :redo and workshop.can_redo)
    :bad_link => false
  }
}

fn is_available_in_play(command: Command) -> Bool {
  match command {
    :undo => session.can_undo and not session.is_solved
    :redo => session.can_redo and not session.is_solved
    :start_over => not session.is_untouched
    :hint => session.next_hint is not none and not session.is_solved
  }
}

pub fn run(command: Command) {
  if not is_available(command) { return }

  // A gesture that's under way was about the square as it stood.
  hand.let_go()
  arranging.let_go()
  is_drafting = screen.current == :workshop
  match command {
    :undo => if is_drafting { workshop.undo() } else { session.undo() }
    :redo => if is_drafting { workshop.redo() } else { session.redo() }
    :start_over => session.start_over()
    :hint => session.show_hint()
  }
}

pub fn open(dance: Dance) {
  hand.let_go()
  screen.open(dance)
}

pub fn open_workshop() {
  hand.let_go()
  arranging.select(none)
  screen.open_workshop()
}
