import ./geometry { Coordinate }
import ./samples { five_in_a_loop, garland, prop_at, six_for_june }

fn june_draft() -> Draft {
  var draft = Draft.of(garland())
  draft.retitle("Six for June")
  draft.go_on()
  for (from, to) in [(0, 3), (0, 3), (0, 3), (3, 0)] { draft.send_dancer(from, to) }
  draft
}

expect june_draft().finish() == six_for_june() and six_for_june().puzzle.par() == 2

test "a square that would jam can't go on" {
  var draft = Draft.of(five_in_a_loop())
  draft.go_on()
  expect not draft.is_scrambling
}

test "going back keeps the start, until something other than the title changes" {
  var draft = june_draft()
  draft.go_back()
  draft.retitle("July")
  draft.rearrange(garland())
  expect draft.finish() == six_for_june(title: "July")
  draft.rearrange(Square { ..garland(), props: [prop_at(:well, 700, 700)] })
  expect draft.start == garland().rings() and draft.title == "July"
}

// The garland's maypoles are 346.3 cm apart, so they touch with 14 dancers between them.
test "Finish is refused exactly while the maypoles' rings touch" (
  moves: List<(u8, u8)>,
  x: Coordinate,
  y: Coordinate,
) {
  var draft = Draft.of(garland())
  for (from, to) in moves {
    _ = draft.send_dancer(Int(from) % 6, Int(to) % 6) catch _ {
      draft.place(Int(from) % 6, Point { x, y })
    }
  }

  expect (draft.finish() is none) == (draft.start[0].dancers + draft.start[1].dancers == 14)
}

fn read_with(part: Str, damaged: Str, draft: Draft) -> Draft? {
  expect json.encode(draft).contains(part)
  Draft.from_save(json.encode(draft).replace_first(part, damaged))
}

test "damage to a draft costs only the damaged part" {
  june = june_draft()
  expect Draft.from_save(json.encode(june)) == june
  expect read_with(`"Six for June"`, "7", june) == Draft { ..june, title: "" }
  expect read_with("true}", "7}", Draft.of(garland())) is some(draft)
    and draft.square.stations == garland().stations[1..]

  // A start with a dancer too many, and then with an impossible ring.
  for count in ["6", "13"] {
    expect read_with(`"dancers":5`, `"dancers":` + count, june)
      == Draft { ..june, start: garland().rings() }
  }

  // Without Poppy there's no pair of maypoles, so it's back to arranging.
  var rest = garland()
  rest.remove(:ring(0))
  expect read_with(`"dancers":7`, `"dancers":3`, june)
    == Draft { ..Draft.of(rest), title: june.title }
  expect Draft.from_save(json.encode(june).first_bytes(50)) is none
}

test "a saved landmark can't be a second tower, or of any size" {
  (well, tree) = (prop_at(:well, 700, 700), prop_at(:tree, -600, 600))
  draft = Draft.of(Square { ..garland(), props: [well, tree] })
  for (part, damaged) in [(`"well"`, `"tower"`), (`"radius":70`, `"radius":700`)] {
    expect read_with(part, damaged, draft) == Draft.of(Square { ..garland(), props: [tree] })
  }
}
