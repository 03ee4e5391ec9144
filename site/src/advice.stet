// What the dance master says, above the tools.
import ./game { Game }
import ./report

// The first dance is a lesson, which follows what the player has done so far.
pub fn lesson(game: Game) -> Text {
  partners = report.links(game.layout())[0]
  (lupin, tower) = (partners.second, game.puzzle.plan.landmarks[0].circle)
  match partners.contact {
    :apart => "Poppy and Lupin are partners and must touch, but maypoles hold them in place. Make them grow by dragging Broom's dancers into them."
    :overlapping =>
      "Now Poppy and Lupin overlap. Drag a dancer out of either ring and back to Broom."
    :touching if lupin.contact(tower) == :overlapping =>
      "They touch, but Lupin hits the tower. Drag one of its dancers across to Poppy."
    :touching =>
      "They touch! Now drag Broom by its middle until it just touches Lupin, and hits nothing else."
  }
}

pub const reminder = "Make every ring just touch its partners. Drag a ring to move it. To resize rings, drag a dancer across, or tap one ring and then another."

pub const about_hints = "A dotted circle shows where a ring stands in the dance master's own solution, and with how many dancers."

pub const about_scrambling = "Scramble your square as a player would: move dancers, and drag the rings that have no maypole. Par is how many dancers must change rings to get back."

pub const about_finishing = "To finish, move dancers until two partners at maypoles are apart or overlapping. Until then, dragging alone could win."

pub fn about_giving(name: Str) -> Text {
  "Tap another ring to send it a dancer from {name}. Tap {name} again to stop."
}

pub fn verdict(moved: Int, par: Int, hints: Int) -> Text {
  help = if hints == 0 { "no hints" } else { hints.with_noun("hint", "hints") }
  "You moved {moved.with_noun("dancer", "dancers")}, {against_par(moved - par)}, and took {help}."
}

fn against_par(excess: Int) -> Text {
  if excess == 0 { return "right on par" }
  if excess < 0 { "{-excess} under par" } else { "{excess} over par" }
}

expect verdict(1, 4, 2) == "You moved 1 dancer, 3 under par, and took 2 hints."
