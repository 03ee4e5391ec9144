// The dance that's being arranged.
import ./game { Game }
import ./geometry { Point }
import ./program { DanceNumber }

pub var number: DanceNumber = 1
pub var game = Game(program.puzzle(1))

pub live is_solved = @game.is_solved()

pub fn place(index: Int, center: Point) { @game.place(index, center) }
pub fn send_dancer(from: Int, to: Int) { @game.send_dancer(from, to) }
