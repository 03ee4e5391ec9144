// The dance that's being arranged.
import extra/undo { History }
import ./game { Game }
import ./geometry { Point }
import ./program { DanceNumber }

pub var number: DanceNumber = 1
pub var game = Game(program.puzzle(1))
pub var history = History<Game>.new()

pub live is_solved = @game.is_solved()
pub live is_untouched = @game == Game(@game.puzzle)

pub fn place(index: Int, center: Point) {
  @history.change(edit @game, it => it.place(index, center))
}

pub fn send_dancer(from: Int, to: Int) {
  @history.change(edit @game, it => it.send_dancer(from, to))
}

pub fn start_over() { @history.change(edit @game, it => it = Game(it.puzzle)) }
pub fn undo() { @history.undo(edit @game) }
pub fn redo() { @history.redo(edit @game) }
