// What stands on the square, whether a dance is being played or made. It's all that the hand and
// the picture need to know.
import ./judge { Plan }
import ./ring { Ring }

pub data Layout {
  plan: Plan,
  maypoles: List<Bool>,
  rings: List<Ring>,
  // A homemade dance's solution may hang on the last centimeter, so the magnet is told of it.
  goal: List<Ring>? = none,
}

pub fn Layout.has_maypole(self, index: Int) -> Bool { @maypoles[index] }
