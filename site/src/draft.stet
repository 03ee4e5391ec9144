// The dance that's being made, which is kept between visits.
import json { Json }
import ./geometry { Point }
import ./homemade { Homemade, Title }
import ./layout { Layout }
import ./pairing { layout_of }
import ./readiness
import ./ring { Ring, headcount, transfer }
import ./salvage { Parts, intact_items, part, parts_of }
import ./square { SmallLandmark, Square, Station, most_landmarks, most_rings }

pub type Draft {
  pub readonly title: Title = "",
  pub readonly square: Square = Square {},
  pub readonly start: List<Ring> = [],
  // Whether it's the start that's being set, or else the finished square.
  pub readonly is_scrambling: Bool = false,
}
  // The start has the finished square's rings, dancers and maypoles.
  claim is_scramble(@square, @start)

pub Draft is Json { is_saved = true }

fn is_scramble(square: Square, start: [Ring]) -> Bool {
  start.size == square.stations.size
    and headcount(start) == headcount(square.rings())
    and start.size.all_below(
      i => not square.stations[i].has_maypole or start[i].center == square.stations[i].ring.center
    )
}

pub fn Draft.of(square: Square) -> Draft { Draft { square, start: square.rings() } }

// Reads a save, and leaves out just the parts that are damaged.
pub fn Draft.from_save(text: Str) -> Draft? {
  claim if result is some(draft) and draft.is_scrambling { readiness.is_ready(draft.square) }

  save = try parts_of(text)
  lists = part<Parts>(save, "square") else Map()
  var stations = intact_items<Station>(lists, "stations")
  var landmarks = intact_items<SmallLandmark>(lists, "props")
  stations.truncate(most_rings)
  landmarks.truncate(most_landmarks)

  var draft = Draft.of(Square { stations, landmarks })
  draft.retitle(part<Title>(save, "title") else "")
  if part<List<Ring>>(save, "start") is some(start) and is_scramble(draft.square, start) {
    draft.start = start
  }

  if part<Bool>(save, "is_scrambling") == true { draft.go_on() }
  draft
}

pub fn Draft.retitle(edit self, title: Title) {
  claim self == Draft { ..old self, title }

  @title = title
}

// Any change to the finished square resets the start.
pub fn Draft.rearrange(edit self, square: Square) {
  claim @square == square and @title == old @title
  claim if square == old @square {
    self == old self
  } else {
    @start == square.rings() and not @is_scrambling
  }

  if square != @square {
    self = Draft { title: @title, square, start: square.rings() }
  }
}

pub fn Draft.go_on(edit self) {
  claim self == Draft { ..old self, is_scrambling: readiness.is_ready(@square) }

  @is_scrambling = readiness.is_ready(@square)
}

pub fn Draft.go_back(edit self) {
  claim self == Draft { ..old self, is_scrambling: false }

  @is_scrambling = false
}

// The start, with the partners of the finished square.
pub fn Draft.layout(self) -> Layout { Layout { ..layout_of(@square), rings: @start } }

// These are a player's two moves, which change only the start.
pub fn Draft.place(edit self, index: Int, center: Point) {
  claim @square == old @square

  if not @square.stations[index].has_maypole { @start[index].center = center }
}

pub fn Draft.send_dancer(edit self, from: Int, to: Int) {
  claim @square == old @square

  transfer(edit @start, from, to)
}

// It's none while there's a reason to refuse.
pub fn Draft.finish(self) -> Homemade? {
  claim if result is some(dance) { dance.square == @square and dance.puzzle.start == @start }

  Homemade.of(@title, @square, @start)
}
