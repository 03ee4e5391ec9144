// Where the numbered dances are stored, which is all under one key.
import ./keepsake { Keepsake }
import ./locker { locker }
import ./program { DanceNumber }
import ./progress { Progress }
import ./session

live saved =
  locker("drum-tower", Progress {}, Progress.from_save, on.outside_change: session.catch_up())

// The save may be large, so this is the copy that was last read or written.
pub live stored = @saved.value

pub fn read_again() { _ = @saved.read_again() }

// Stores a dance's new keepsake, if it has one. Returns false if the browser won't.
pub fn write(number: DanceNumber, kept: read Keepsake?, is_last_played: Bool) -> Bool {
  var whole = copy @saved.value
  if kept is some(latest) { whole.record(number, latest) }
  whole.current = if is_last_played { number } else { @saved.value.current }
  whole == @saved.value or overwrite(whole, number)
}

fn overwrite(whole: Progress, changed: DanceNumber) -> Bool {
  // It has every stored star, and every other dance's attempt.
  proved require every dance: DanceNumber {
    whole.stars(dance) >= @saved.value.stars(dance)
      and (dance == changed or whole.attempts.get(dance) == @saved.value.attempts.get(dance))
  }

  @saved.set(whole)
}
