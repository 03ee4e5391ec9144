// A player's moves as values, for tests that draw them at random or make them in several tabs.
import random
import test_tabs { BrowserTab, css }
import ./playing { center, counts, drag, hints, ring, score, send, tap_rings }

pub type Move =
  | press(button: Text)
  | send_by_keys(from: Text, to: Text)
  | send_by_taps(from: Text, to: Text)
  | nudge_broom(key: Text)
  | drag_broom_home

const common_moves: List<Move> = [
  :send_by_taps("lupin", "poppy"), :send_by_taps("poppy", "broom"), :nudge_broom("up"),
  :nudge_broom("shift+left"), :press("Hint"), :press("Undo"), :press("Redo"), :press("Start over"),
]

pub fn random_move(edit rng: random.Rng) -> Move { common_moves[rng.below(common_moves.size)] }

pub fn make_move(tab: BrowserTab, move: Move) {
  match move {
    :press(button) => tab.click(button)
    :send_by_keys(from, to) => send(tab, from, to)
    :send_by_taps(from, to) => {
      tap_rings(tab, "{from} {to}")
      tab.press("escape")
    }
    :nudge_broom(key) => tab.press_in(ring("broom"), key)
    :drag_broom_home => drag(tab, (428, 325), (-84, -429))
  }
}

// What a tab shows of a dance or the draft, which may not have a Broom yet.
pub fn shown(tab: BrowserTab) -> Text {
  (x, y) = if tab.count(css(".ring")) > 2 { center(tab, "broom") } else { (0, 0) }
  "{counts(tab)}, Broom at {x} {y}, score {score(tab)}, {hints(tab)} hints"
}
