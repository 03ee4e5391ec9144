// How a finished square moves. Time is counted in beats, and every ring turns by one dancer's place
// in a beat, so rings of any size brush past each other at the same speed, as gears do.
import math { tau }
import ./game { Game }

pub type Choreography {
  // The degrees that each ring turns in a beat. Clockwise is positive.
  paces: List<F64>,
  // How far ahead of the beat each ring runs, so that its dancers meet their partners' face to
  // face.
  leads: List<F64>,
  // When in each beat each pair of partners claps, from 0 to 1.
  pub readonly claps: List<F64>,
}

pub fn Choreography.new(game: Game) -> Choreography {
  partners = game.puzzle.plan.partners
  var leads = List.filled(game.rings.size, 0.0)

  // Each pair splits its difference, over and over. A loop may not come out even, and then its
  // rings share what's left.
  for _ in 0..200 {
    for pair in partners {
      early = off_beat(
        arrival(game, leads, pair.first, pair.second)
          - arrival(game, leads, pair.second, pair.first)
      )
      leads[pair.first] = off_beat(leads[pair.first] + early / 2.0)
      leads[pair.second] = off_beat(leads[pair.second] - early / 2.0)
    }
  }

  Choreography {
    paces: List.filled_by(
      game.rings.size,
      i => direction(game, i) * 360.0 / F64(game.rings[i].dancers),
    ),
    claps: partners.map(pair => arrival(game, leads, pair.first, pair.second).floor_mod(1.0)),
    leads,
  }
}

// How far a ring has turned. It takes up its lead during the first beat, so that it doesn't jump.
pub fn Choreography.degrees(self, ring: Int, beats: F64) -> F64 {
  @paces[ring] * (beats + @leads[ring] * min(beats, 1.0))
}

// Whether a moment of the beat comes round between two times, counting the first but not the
// second.
pub fn comes_round(moment: F64, from: F64, to: F64) -> Bool {
  (from - moment).ceil() < (to - moment).ceil()
}

// A time at which one of a ring's dancers faces its partner. Another does so every beat.
fn arrival(game: Game, leads: [F64], ring: Int, partner: Int) -> F64 {
  angle = game.rings[ring].center.angle_to(game.rings[partner].center)
  direction(game, ring) * angle / tau * F64(game.rings[ring].dancers) - leads[ring]
}

fn direction(game: Game, ring: Int) -> F64 {
  if game.puzzle.roles[ring].spin == :clockwise { 1.0 } else { -1.0 }
}

// The distance from the nearest whole beat, from -0.5 to 0.5.
fn off_beat(beats: F64) -> F64 { beats - beats.round() }

// The whole square starts to turn gently, and the view draws back so that its corners stay in
// sight.
pub fn square_degrees(beats: F64) -> F64 { 4.0 * (beats.hypot(2.0) - 2.0) }

pub fn square_scale(beats: F64) -> F64 {
  progress = min(beats / 4.0, 1.0)
  1.0 - 0.22 * progress * progress * (3.0 - 2.0 * progress)
}
