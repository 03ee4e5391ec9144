import ./keepsake { Attempt }
import ./samples { ring_at, row_of_three }

fn attempt(hinted: List<Size>) -> Attempt {
  Attempt { rings: row_of_three().start, dancers_moved: 0, hinted }
}

const win = Attempt { rings: row_of_three().solution, dancers_moved: 2, hinted: [] }

// What there is to save of a win with three stars.
fn win_onto(base: Keepsake, stored: Keepsake) -> Keepsake? {
  var change = Unsaved(row_of_three(), base)
  change.latest.record(win, 3)
  (try change.onto(stored)).latest
}

test "opening a dance doesn't overtake play in it, though that saves its start" {
  opened = Keepsake { arrival: 5, attempt: attempt([]) }
  expect win_onto(Keepsake { arrival: 2 }, opened) == Keepsake { arrival: 5, best: 3, attempt: win }

  // Opening it puts its hints in order, too.
  expect win_onto(Keepsake { attempt: attempt([2, 0]) }, Keepsake { attempt: attempt([0, 2]) })
    == Keepsake { best: 3, attempt: win }
}

test "a hint or a moved ring overtakes it, and leaves just its stars to save" {
  var moved = attempt([])
  moved.rings[2] = ring_at(400, -500, 12)
  for theirs in [attempt([1]), moved] {
    expect win_onto(Keepsake {}, Keepsake { best: 1, attempt: theirs })
      == Keepsake { best: 3, attempt: theirs }
    expect win_onto(Keepsake {}, Keepsake { best: 3, attempt: theirs }) is none
  }
}

test "a title that's been renamed away gets back only stars that didn't go with it" {
  before = Keepsake { arrival: 4, best: 2, attempt: attempt([]) }
  expect win_onto(before, Keepsake {}) == Keepsake { arrival: 4, best: 3 }
  expect win_onto(Keepsake { ..before, best: 3 }, Keepsake {}) is none
}
