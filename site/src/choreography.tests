import ./program { DanceNumber }
import ./samples { solved }

test "partners turn opposite ways, and their dancers pass at the same speed" (number: DanceNumber) {
  game = solved(number)
  dance = Choreography(game)
  speeds = List.filled_by(game.rings.size, i => {
    (dance.degrees(i, 3.0) - dance.degrees(i, 2.0)).to_radians() * F64(20 * game.rings[i].dancers)
  })

  for pair in game.puzzle.plan.partners {
    expect (speeds[pair.first] + speeds[pair.second]).abs() < 0.001
    expect speeds[pair.first].abs().is_near(125.66, 0.01)
  }
}

// How many degrees the nearest of a ring's dancers is from facing its partner.
fn miss(game: Game, beats: F64, ring: Int, partner: Int) -> F64 {
  facing = game.rings[ring].center.angle_to(game.rings[partner].center).to_degrees()
  step = 360.0 / F64(game.rings[ring].dancers)
  past = (facing - Choreography(game).degrees(ring, beats)).floor_mod(step)
  min(past, step - past)
}

test "along a chain, two dancers are face to face at each clap" {
  game = solved(5)
  for i, pair in game.puzzle.plan.partners {
    beats = 7.0 + Choreography(game).claps[i]
    expect miss(game, beats, pair.first, pair.second) < 0.1
    expect miss(game, beats, pair.second, pair.first) < 0.1
  }
}

expect Choreography(solved(4)).degrees(2, 0.0) == 0.0
expect square_degrees(0.0) == 0.0 and square_scale(0.0) == 1.0

test "each moment comes round once in a beat, however the frames fall" {
  for moment in [0.0, 0.25, 0.9] {
    frames = List.filled_by(12, i => F64(i) / 4.0)
    expect frames.count(from => comes_round(moment, from, from + 0.25)) == 3
  }
}
