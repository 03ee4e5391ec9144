// The dance itself, which runs for as long as the square is solved.
import ./choreography { Choreography, comes_round, square_degrees, square_scale }
import ./music
import ./picking { Spot }
import ./screen
import ./session

const beat_milliseconds = 1200.0

var elapsed = 0.0
pub var is_paused = Window.matches_media("(prefers-reduced-motion: reduce)")

pub live beats = if screen.is_dancing { @elapsed } else { 0.0 }
pub live steps = Choreography(session.game)

pub fn toggle_pause() { @is_paused = not @is_paused }

// A square that's dancing has turned and shrunk under the pointer.
pub fn ring_under(spot: Spot) -> Int? {
  (degrees, scale) = (square_degrees(@beats), square_scale(@beats))
  picking.ring_at(screen.layout, spot.before_turning(degrees, scale))
}

task rewind {
  restart on session.game

  @elapsed = 0.0
}

task keep_time {
  run while screen.is_dancing and not @is_paused

  var last_frame = await Window.next_frame()
  loop {
    now = await Window.next_frame()

    // A hidden tab gets no frames, so a long gap counts as a short one.
    advance_to(@elapsed + min(now - last_frame, 100.0) / beat_milliseconds)
    last_frame = now
  }
}

fn advance_to(time: F64) {
  if comes_round(0.0, @elapsed, time) { music.drum() }
  for pair, moment in @steps.claps {
    if comes_round(moment, @elapsed, time) { music.clap(pair) }
  }

  @elapsed = time
}
