// Play in one dance that the browser hasn't stored yet. It remembers which save it began from, and
// so can tell when another tab has got there first.
import ./keepsake { Keepsake }
import ./puzzle { Puzzle }

// `latest` is what this tab has made of `base`.
pub data Unsaved { puzzle: Puzzle, base: Keepsake, latest: Keepsake }

pub fn Unsaved.new(puzzle: Puzzle, stored: Keepsake) -> Unsaved {
  Unsaved { puzzle, base: stored, latest: stored }
}

// Whether another tab has since changed the dance, or renamed it. Just opening one saves an attempt
// too, which changes nothing.
pub fn Unsaved.is_overtaken_by(self, stored: Keepsake) -> Bool {
  if stored.attempt is none { return @base.attempt is not none }
  stored.take_up(@puzzle) != @base.take_up(@puzzle)
}

// The same play, as a change to what's stored now. It's none if that leaves nothing to save.
pub fn Unsaved.onto(self, stored: Keepsake) -> Unsaved? {
  spec kept = result?.latest else stored
  claim if result is some(left) { left.base == stored }

  // No stored star is lost, nor one that this tab has won since, and none is made up.
  claim stored.best <= kept.best <= max(stored.best, @latest.best)
  claim if @latest.best > @base.best { kept.best >= @latest.best }

  // Another tab's square, score and hints stand, and if there are none, this tab's do.
  claim if stored.take_up(@puzzle) != @base.take_up(@puzzle) { kept.attempt == stored.attempt }

  claim if stored.attempt == @base.attempt { kept.attempt == @latest.attempt }

  // Stars that were stored already may have gone to another title, so only new ones are added.
  best = if @latest.best > @base.best { max(stored.best, @latest.best) } else { stored.best }
  attempt = if @is_overtaken_by(stored) { stored.attempt } else { @latest.attempt }
  if best == stored.best and attempt == stored.attempt { return none }
  arrival = if stored.attempt is none { @latest.arrival } else { stored.arrival }
  Unsaved { puzzle: @puzzle, base: stored, latest: Keepsake { arrival, best, attempt } }
}
