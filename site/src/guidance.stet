// What the workshop says of a finished square.
import ./clash { Clash, clashes_in }
import ./readiness { Rule, fewest_rings }
import ./ring { fewest_dancers, headcount, most_dancers }
import ./square { Piece, Square }
import ./troupe { title }

pub table wording(rule: Rule) -> Str {
  :linked     => "At least three rings, all linked through partners"
  :clear      => "Nothing overlaps, or runs into the houses"
  :upsettable => "Two partners who both have maypoles, and dancers free to move in or out of them"
  :even       => "No loop with an odd number of rings"
}

// How a square breaks a rule. It's empty if the rule is kept, or if it's too soon to say.
pub fn reasons(square: Square, rule: Rule) -> List<Text> {
  if readiness.keeps(square, rule) { return [] }
  match rule {
    :linked => about_links(square)
    :clear => clashes_in(square).map(clash => about_clash(square, clash))
    :upsettable => about_maypoles(square)
    :even => [about_loop(readiness.odd_loop(square) else panic("there's a loop"))]
  }
}

fn about_links(square: Square) -> List<Text> {
  var sentences = List<Text>()
  missing = fewest_rings - square.stations.size
  if missing > 0 {
    sentences.push("Add {missing.with_noun("more ring", "more rings")}.")
  }

  unlinked = readiness.unlinked(square)
  verb = if unlinked.size == 1 { "isn't" } else { "aren't" }
  if not unlinked.is_empty() {
    sentences.push("{names(unlinked)} {verb} linked to the others.")
  }

  sentences
}

fn about_clash(square: Square, clash: Clash) -> Text {
  match clash {
    :between(a, b) => "{name(square, a)} overlaps {name(square, b)}."
    :with_tower(piece) => "{name(square, piece)} overlaps the tower."
    :with_houses(piece) => "{name(square, piece)} runs into the houses."
  }
}

fn about_maypoles(square: Square) -> List<Text> {
  if readiness.tied_partners(square).is_empty() {
    return ["No two partners both have maypoles, so dragging alone could win."]
  }

  // The ring that's still to be added may give the dancers somewhere to go.
  if square.stations.size < fewest_rings { return [] }

  // The rings are all within a dancer of one limit or the other.
  is_sparse = 2 * headcount(square.rings()) < square.stations.size * (fewest_dancers + most_dancers)
  (limit, change) = if is_sparse {
    ("keeps at least {fewest_dancers}", "more")
  } else {
    ("holds at most {most_dancers}", "fewer")
  }

  [
    "Too few dancers can move, since a ring {limit}, so the partners at maypoles would always touch. Give a ring {change} dancers.",
  ]
}

fn about_loop(rings: [Size]) -> Text {
  (first, last) = (title(rings[0]), title(rings[rings.size - 1]))
  "{names(rings)} make a loop of {rings.size}. Partners turn opposite ways, like gears. Going round this loop, {last} ends up turning the same way as {first}, so they'd jam."
}

fn names(rings: [Size]) -> Text {
  last = title(rings[rings.size - 1])
  if rings.size == 1 {
    last
  } else {
    "{rings[..rings.size - 1].map(ring => title(ring)).join(", ")} and {last}"
  }
}

// Landmarks are numbered within their kind.
pub fn name(square: Square, piece: Piece) -> Text {
  match piece {
    :ring(i) => title(i)
    :landmark(i) => {
      kind = square.landmarks[i].kind
      "{kind.name[..1].upper_ascii()}{kind.name[1..]} {square.landmarks[..=i].count(landmark => landmark.kind == kind)}"
    }
  }
}
