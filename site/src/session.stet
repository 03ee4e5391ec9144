// The dance that's being arranged.
import extra/undo { History }
import ./coaching
import ./game { Game }
import ./geometry { Point }
import ./program { DanceNumber }

pub var number: DanceNumber = 1
pub var game = Game(program.puzzle(1))
pub var history = History<Game>.new()

// The rings whose places in the solution have been shown.
pub var hinted: List<Size> = []

pub live stars = coaching.stars(@game, @hinted.size)
pub live next_hint = coaching.next_hint(@game, @hinted)
pub live is_solved = @game.is_solved()
pub live is_untouched = @game == Game(@game.puzzle)

pub fn place(index: Int, center: Point) {
  @history.change(edit @game, it => it.place(index, center))
}

pub fn send_dancer(from: Int, to: Int) {
  @history.change(edit @game, it => it.send_dancer(from, to))
}

pub fn show_hint() { @hinted.push(@next_hint else return) }

// Hints stay until the dance has been solved. After that, starting over is a fresh attempt.
pub fn start_over() {
  if not @is_solved {
    return @history.change(edit @game, it => it = Game(it.puzzle))
  }

  @game = Game(@game.puzzle)
  @history.clear()
  @hinted = []
}

pub fn undo() { @history.undo(edit @game) }
pub fn redo() { @history.redo(edit @game) }
