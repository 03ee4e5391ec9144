const dances: List<DanceNumber> = [1, 2, 517]

// Three dances that have each been won, with a hint and different stars.
fn intact() -> Progress {
  var progress = Progress {}
  for i, dance in dances {
    attempt = Attempt { rings: program.puzzle(dance).solution, dancers_moved: 20, hinted: [1] }
    progress.record(dance, Keepsake { best: i + 1, attempt })
  }

  progress
}

// No part of a save can have any of these as its value.
const impossible: List<Text> = [
  "-801",
  "1e30",
  "0.5",
  "99999999999999999999",
  `"x"`,
  "true",
  "null",
  "[[]]",
  `{"x":1,"x":2}`,
  "[".repeat(200) + "]".repeat(200),
]

// Each way to put an impossible value in place of the part, or of one of its numbers.
fn damaged_copies(part: Str) -> List<Text> {
  var copies = copy impossible
  in_number = ascii_set("-0123456789")
  var start = 0
  while start < part.size {
    end = part.bytes.skip(start, in_number)
    if end > start {
      copies.append(impossible.map(value => "{part[..start]}{value}{part[end..]}"))
    }

    start = end + 1
  }

  copies
}

// Expects the intact save to read as `left`, however `part` is damaged.
fn check_damage(part: Str, left: Progress, label: Str = "") {
  (before, some(after)) = json.encode(intact()).cut_text(label + part) else panic("it isn't there")
  for damaged in damaged_copies(part) {
    expect Progress.from_save("{before}{label}{damaged}{after}") == left
  }
}

expect Progress.from_save(json.encode(intact())) == intact()

test "a bad attempt costs only itself" {
  for dance in dances {
    var left = intact()
    attempt = left.attempts.swap_remove(dance) else panic("it was played")
    check_damage(json.encode((dance, attempt)), left)
  }
}

test "bad stars cost only themselves" {
  for dance in dances {
    var left = intact()
    stars = left.best.swap_remove(dance) else panic("it was won")
    check_damage("[{dance},{stars}]", left)
    expect Progress.from_save(json.encode(intact()).replace("[{dance},{stars}]", "[{dance},4]"))
      == left
  }
}

test "a bad last dance counts as the first" {
  left = Progress { ..intact(), current: 1 }
  check_damage("517", left, label: `"current":`)
  for number in [0, 10000] {
    text = json.encode(intact()).replace(`"current":517`, `"current":` + "{number}")
    expect Progress.from_save(text) == left
  }
}

test "the stars outlast the whole list of attempts, and the attempts the stars" {
  (attempts, best) = (json.encode(intact().attempts), json.encode(intact().best))
  for value in impossible {
    expect Progress.from_save(json.encode(intact()).replace(attempts, value))
      == Progress { ..intact(), attempts: Map() }
    expect Progress.from_save(json.encode(intact()).replace(best, value))
      == Progress { ..intact(), best: Map() }
  }
}

test "a dance that's saved under another's number doesn't take that one's square or stars" {
  for dance in dances {
    for other in dances.filter(other => other != dance) {
      text = json.encode(intact()).replace("[{dance},", "[{other},")
      found = Progress.from_save(text) else panic("it can be read")
      for kept in dances.filter(kept => kept != dance) {
        puzzle = program.puzzle(kept)
        expect found.keepsake(kept).take_up(puzzle) == intact().keepsake(kept).take_up(puzzle)
        expect found.stars(kept) >= intact().stars(kept)
      }
    }
  }
}

test "only a save that can't be read at all starts everything afresh" {
  for text in ["", "waltz", "[]", "7", json.encode(intact()).first_bytes(200)] {
    expect Progress.from_save(text) is none
  }
}

// The encore as it starts, which is what opening it saves.
fn opened(number: DanceNumber) -> Attempt {
  Attempt { rings: program.puzzle(number).start, dancers_moved: 0, hinted: [] }
}

fn has_played(progress: Progress, number: DanceNumber) -> Bool {
  progress.keepsake(number).has_played(() => program.puzzle(number))
}

test "a dance has been played if it has a star, a hint, or another square or score" {
  var dragged = opened(517)
  dragged.rings[3].center.x += 1
  var progress = Progress {}
  progress.record(9999, Keepsake { best: 1, attempt: opened(9999) })
  progress.record(517, Keepsake { attempt: dragged })
  progress.record(13, Keepsake { attempt: Attempt { ..opened(13), hinted: [0] } })
  progress.record(1000, Keepsake { attempt: Attempt { ..opened(1000), dancers_moved: 2 } })
  progress.best[83] = 3
  for number in [13, 83, 517, 1000, 9999] { expect has_played(progress, number) }
}

test "one with no star that would open as it starts hasn't been played" {
  var progress = Progress {}
  progress.record(600, Keepsake { attempt: opened(600) })
  progress.record(601, Keepsake { attempt: Attempt { ..opened(601), hinted: [99] } })
  progress.record(602, Keepsake { attempt: Attempt { ..opened(1), dancers_moved: 2, hinted: [0] } })
  progress.best[603] = 0
  for number in 600..=604 { expect not has_played(progress, number) }
}
