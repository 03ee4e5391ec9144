// The music, which is made on the spot. Each pair of partners has a note, so every solution plays a
// tune of its own.
import browser
import storage

// Semitones above D. Any of a pentatonic scale's notes sound well together.
const scale = [0, 7, 4, 12, 9, 2, 16, -3, 14, -5, 19, 21]
const key_note = 293.66

live muted = storage.slot("drum-tower-muted", false)
pub live is_muted = @muted.value

var audio: AudioContext? = none

pub fn toggle() {
  @muted.set(not @is_muted)
  wake()
}

// A browser allows sound only after a click or a key press, so those call this. Some keys don't
// count, and leave the audio suspended for a later call to resume.
pub action wake() {
  restart if running

  if @audio is none and not @is_muted and window.supports("AudioContext") {
    @audio = AudioContext()
  }

  // The puzzle goes on without music if the device won't play any.
  if @audio is some(context) and context.state != :running {
    await context.resume() catch _ { return }
  }
}

pub fn drum() { play(from: 130.0, to: 45.0, volume: 0.5, seconds: 0.45) }

pub fn clap(pair: Int) {
  pitch = key_note * (F64(scale[pair % scale.size]) / 12.0).exp2()
  play(from: pitch, to: pitch, volume: 0.1, seconds: 0.6)
}

// A note that slides between two pitches as it dies away.
fn play(from: F64, to: F64, volume: F64, seconds: F64) {
  context = @audio else return
  if @is_muted or context.state != :running { return }
  now = context.current_time
  tone = OscillatorNode(context, type: :triangle)
  tone.frequency.set_value_at_time(from, now)
  tone.frequency.exponential_ramp_to_value_at_time(to, now + seconds)
  level = GainNode(context)
  level.gain.set_value_at_time(volume, now)
  level.gain.exponential_ramp_to_value_at_time(0.001, now + seconds)
  tone.connect(level)
  level.connect(context.destination)
  tone.start(now)
  tone.stop(now + seconds)
}
