// What the buttons and the shortcuts do.
import widgets/shortcuts
import ./dance { Dance }
import ./hand
import ./screen
import ./session

pub type Command = undo | redo | start_over | hint

pub const keyed: List<shortcuts.Command<Command>> = [
  shortcuts.Command { id: :undo, label: "Undo", keys: "mod+z" },
  shortcuts.Command { id: :redo, label: "Redo", keys: "mod+shift+z" },
]

pub fn is_available(command: Command) -> Bool {
  match command {
    :undo => session.can_undo and not session.is_solved
    :redo => session.can_redo and not session.is_solved
    :start_over => not session.is_untouched
    :hint => session.next_hint is not none and not session.is_solved
  }
}

pub fn run(command: Command) {
  if not is_available(command) { return }

  // A gesture that's under way was about the square as it stood.
  hand.let_go()
  match command {
    :undo => session.undo()
    :redo => session.redo()
    :start_over => session.start_over()
    :hint => session.show_hint()
  }
}

pub fn open(dance: Dance) {
  hand.let_go()
  screen.open(dance)
}
