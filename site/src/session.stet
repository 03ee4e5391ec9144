// The dance that's being arranged.
import ./game { Game }
import ./program { DanceNumber }

pub var number: DanceNumber = 1
pub var game = Game(program.puzzle(1))
