// A dance that a player has made. The claims on its type hold whether it came from the workshop or
// from an address, and so do those on its puzzle's.
import unicode
import ./linkage
import ./pairing { plan_of }
import ./puzzle { Puzzle, Role }
import ./readiness
import ./ring { Ring }
import ./square { Square }

pub const longest_title = 30
pub const default_title = "My dance"

pub type Title = Text where it.char_count() <= longest_title

pub type Homemade {
  pub readonly title: Title,
  pub readonly square: Square,
  pub readonly puzzle: Puzzle,
}
  claim readiness.is_ready(@square)
  // Its hints show the finished square, whose partners, landmarks and maypoles it keeps.
  claim @puzzle.solution == @square.rings() and @puzzle.plan == plan_of(@square)
  claim every i, station in @square.stations { @puzzle.roles[i].has_maypole == station.has_maypole }

// The only way to get one. It's none unless the workshop would finish it.
pub fn Homemade.of(title: Title, square: Square, start: [Ring]) -> Homemade? {
  claim if result is some(dance) { dance.square == square and dance.puzzle.start == start }

  if not readiness.is_ready(square) { return none }
  plan = plan_of(square)
  spins = linkage.spins(plan, square.stations.size)
  roles = List.filled_by(spins.size, i => Role {
    spin: spins[i],
    has_maypole: square.stations[i].has_maypole,
  })

  Homemade {
    title: or_default(title),
    square,
    puzzle: try Puzzle.of(plan, roles, start, square.rings()),
  }
}

pub fn Homemade.retitled(self, title: Title) -> Homemade {
  claim result.title == if unicode.trim(title).is_empty() { "My dance" } else { title }

  // The puzzle has the start, the partners and the landmarks.
  claim result.square == @square and result.puzzle == @puzzle
  claim result.puzzle.par() == @puzzle.par()

  Homemade { ..self, title: or_default(title) }
}

fn or_default(title: Title) -> Title {
  if unicode.trim(title).is_empty() { default_title } else { title }
}
