import random
import ./editing
import ./geometry { Coordinate }
import ./pairing { plan_of }
import ./readiness { keeps, unlinked }
import ./ring { Count, radius_for }
import ./samples { five_in_a_loop, garland, landmark_at, ring_at, six_for_june, square_with }

fn june_draft() -> Draft {
  var draft = Draft.of(garland())
  draft.retitle("Six for June")
  draft.go_on()
  for (from, to) in [(0, 3), (0, 3), (0, 3), (3, 0)] { draft.send_dancer(from, to) }
  draft
}

expect june_draft().finish() == six_for_june() and six_for_june().puzzle.par() == 2

test "a square that would jam can't go on" {
  var draft = Draft.of(five_in_a_loop())
  draft.go_on()
  expect not draft.is_scrambling
}

test "going back keeps the start, until something other than the title changes" {
  var draft = june_draft()
  draft.go_back()
  draft.retitle("July")
  draft.rearrange(garland())
  expect draft.finish() == six_for_june(title: "July")
  draft.rearrange(Square { ..garland(), landmarks: [landmark_at(:well, 700, 700)] })
  expect draft.start == garland().rings() and draft.title == "July"
}

// The garland's maypoles are 346.3 cm apart, so they touch with 14 dancers between them.
test "Finish is refused exactly while the maypoles' rings touch" (
  moves: List<(u8, u8)>,
  x: Coordinate,
  y: Coordinate,
) {
  var draft = Draft.of(garland())
  for (from, to) in moves {
    _ = draft.send_dancer(Int(from) % 6, Int(to) % 6) catch _ {
      draft.place(Int(from) % 6, Point { x, y })
    }
  }

  expect (draft.finish() is none) == (draft.start[0].dancers + draft.start[1].dancers == 14)
}

// A slow model, which tries every way to move dancers. It gives the shortest list of moves that
// leaves two partners at maypoles apart or overlapping.
fn moves_to_upset(square: Square) -> List<(Int, Int)>? {
  var found: List<(List<Ring>, List<(Int, Int)>)> = [(square.rings(), [])]
  var seen = Set.of([square.rings()]), next = 0
  tied = plan_of(square).partners.filter(
    pair => square.stations[pair.first].has_maypole and square.stations[pair.second].has_maypole
  )
  if tied.is_empty() { return none }
  while next < found.size {
    (rings, moves) = copy found[next]
    next += 1
    if tied.any(pair => rings[pair.first].circle().gap(rings[pair.second].circle()) is not 0..=20) {
      return moves
    }

    for from in 0..rings.size {
      for to in 0..rings.size {
        var moved = copy rings
        transfer(edit moved, from, to) catch _ { continue }
        if seen.has(moved) { continue }
        seen.add(moved)
        found.push((moved, moves + [(from, to)]))
      }
    }
  }

  none
}

// The square keeps every rule but perhaps the one about maypoles. Returns whether it goes on.
fn expect_to_go_on_just_if_finishable(square: Square) -> Bool {
  var draft = Draft.of(square)
  draft.go_on()
  moves = moves_to_upset(square)
  expect draft.is_scrambling == (moves is not none)
  for (from, to) in moves else return false { draft.send_dancer(from, to) }
  expect draft.finish() is not none
  true
}

test "three rings go on exactly if they can be finished, whatever their counts and gaps" {
  set_time_limit(3m)
  var stopped = 0
  for code in 0..9 * 9 * 9 {
    (a, b, c) = (Count(4 + code % 9), Count(4 + code / 9 % 9), Count(4 + code / 81))
    for (gap, other_gap) in [(0, 0), (0, 20), (1, 20), (19, 0), (20, 0), (20, 20)] {
      var square = square_with([
        ring_at(530, 530, a),
        ring_at(530, 530 - radius_for(a) - radius_for(b) - gap, b),
        ring_at(530 - radius_for(a) - radius_for(c) - other_gap, 530, c),
      ])

      if not keeps(square, :clear) or not keeps(square, :even) { continue }
      for has_third_maypole in [false, true] {
        square.stations[2].has_maypole = has_third_maypole
        if not expect_to_go_on_just_if_finishable(square) { stopped += 1 }
      }
    }
  }

  expect stopped > 20
}

// Each new ring touches an earlier one. They're nearly all as small as they can be, or as large.
fn draw_square(edit rng: random.Rng) -> Square {
  (usual, odd) = [(4, 5), (4, 5), (12, 11), (4, 8)][rng.below(4)]
  var square = square_with([ring_at(530, 530, usual)])
  wanted = 3 + rng.below(8)
  for _ in 0..200 {
    if square.stations.size == wanted { break }
    dancers = Count(if rng.below(6) == 0 { odd } else { usual })
    beside = square.circle(:ring(rng.below(square.stations.size)))
    distance = beside.radius + radius_for(dancers) + [0, 10, 20][rng.below(3)]
    (dx, dy) = [(1, 0), (0, 1), (-1, 0), (0, -1)][rng.below(4)]
    center = Point.nearest(beside.center.x + dx * distance, beside.center.y + dy * distance)
    var grown = copy square
    grown.stations.push(Station { ring: Ring { center, dancers }, has_maypole: rng.below(2) == 0 })
    if keeps(grown, :clear) and keeps(grown, :even) and unlinked(grown).is_empty() {
      square = grown
    }
  }

  square
}

test "a drawn square goes on exactly if it can be finished" (seed: u64) {
  var rng = random.new(seed)
  square = draw_square(edit rng)
  if keeps(square, :linked) { _ = expect_to_go_on_just_if_finishable(square) }
}

// A ring and a well, as earlier releases saved them.
const saved_draft = `{"title":"Reel","square":{"stations":[{"ring":{"center":{"x":346,"y":0},`
  + `"dancers":7},"has_maypole":true}],"props":[{"kind":"well","circle":{"center":{"x":700,"y":600},`
  + `"radius":70}}]},"start":[{"center":{"x":346,"y":0},"dancers":7}],"is_scrambling":false}`

test "a draft is read and written as it always was" {
  var draft = Draft.of(Square {
    ..square_with([ring_at(346, 0, 7)]),
    landmarks: [landmark_at(:well, 700, 600)],
  })

  draft.retitle("Reel")
  expect Draft.from_save(saved_draft) == draft and json.encode(draft) == saved_draft
}

fn read_with(part: Str, damaged: Str, draft: Draft) -> Draft? {
  expect json.encode(draft).contains(part)
  Draft.from_save(json.encode(draft).replace_first(part, damaged))
}

test "damage to a draft costs only the damaged part" {
  june = june_draft()
  expect Draft.from_save(json.encode(june)) == june
  expect read_with(`"Six for June"`, "7", june) == Draft { ..june, title: "" }
  expect read_with("true}", "7}", Draft.of(garland())) is some(draft)
    and draft.square.stations == garland().stations[1..]

  // A start with a dancer too many, and then with an impossible ring.
  for count in ["6", "13"] {
    expect read_with(`"dancers":5`, `"dancers":` + count, june)
      == Draft { ..june, start: garland().rings() }
  }

  // Without Poppy there's no pair of maypoles, so it's back to arranging.
  var rest = garland()
  editing.remove(edit rest, :ring(0))
  expect read_with(`"dancers":7`, `"dancers":3`, june)
    == Draft { ..Draft.of(rest), title: june.title }
  expect Draft.from_save(json.encode(june).first_bytes(50)) is none
}

test "a saved landmark can't be a second tower, or of any size" {
  (well, tree) = (landmark_at(:well, 700, 700), landmark_at(:tree, -600, 600))
  draft = Draft.of(Square { ..garland(), landmarks: [well, tree] })
  for (part, damaged) in [(`"well"`, `"tower"`), (`"radius":70`, `"radius":700`)] {
    expect read_with(part, damaged, draft) == Draft.of(Square { ..garland(), landmarks: [tree] })
  }
}
