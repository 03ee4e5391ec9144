// The dance that's being played. Every change to it is saved at once, and every tab that shows it
// follows.
import router
import extra/undo { History }
import ./address
import ./coaching
import ./dance { Dance }
import ./game { Game }
import ./geometry { Point }
import ./hand
import ./homemade { Title }
import ./keepsake { Attempt, Keepsake }
import ./layout { Layout }
import ./notice
import ./program { DanceNumber }
import ./saving

pub var dance: Dance = linked_dance() else saving.last_played()

// The address that the dance was opened by, which stays the same if it's renamed.
pub var opened_as = "{@dance.href()}"

pub var game = resumed().0
var history = History<Game>.new()

// The game as this tab last read or saved it. It's behind `game` while the browser won't store
// that.
var saved_game = @game

// The win that Start over left behind, with its own hints. Undo comes to it after the history's
// steps, and it's kept apart from them since a long history forgets its oldest.
var last_win: (Game, List<Size>)? = none

// The rings whose places in the solution have been shown.
pub var hinted = resumed().1

pub live layout = Layout {
  ..@game.layout(),
  goal: if @dance is :homemade(made) { made.puzzle.solution } else { none },
}

pub live stars = coaching.stars(@game, @hinted.size)
pub live next_hint = coaching.next_hint(@game, @hinted)
pub live is_solved = @game.is_solved()
pub live is_untouched = @game == Game(@game.puzzle)
pub live can_undo = @history.can_undo() or @last_win is not none
pub live can_redo = @history.can_redo()

pub fn linked_dance() -> Dance? {
  if router.query("h") is some(code) { return :homemade(try address.dance_in(code)) }
  :numbered(try DanceNumber.of(try (try router.query("dance")).to_int()))
}

fn resumed() -> (Game, List<Size>) { kept().take_up(@dance.puzzle()) }
fn kept() -> Keepsake { saving.kept(@dance) else Keepsake {} }

// Runs as the page opens on a dance. A homemade one is saved at once, so that it's listed.
pub fn arrive() {
  if @dance is :homemade(_) { save() }

  // An address with no dance gives a newcomer the first, so it has to name any other.
  if linked_dance() is none and @dance != :numbered(1) { router.replace(@dance.href()) }
}

pub fn open(chosen: Dance) {
  (@dance, @opened_as) = (chosen, "{chosen.href()}")
  (@game, @hinted) = resumed()
  @saved_game = @game
  end_undo()
  router.replace(chosen.href())
  save()
}

// It isn't a move, so the game, its hints and its Undo stay as they are.
pub fn rename(title: Title) {
  :homemade(made) = copy @dance else return
  renamed = made.retitled(title)
  if renamed == made { return }
  saving.rename(made, renamed)
  @dance = :homemade(renamed)
  router.replace(@dance.href())

  // The save that was moved may be one that this tab hadn't heard of.
  catch_up()
}

// Takes up what another tab has done to this dance, which the next save would otherwise erase.
pub fn catch_up() {
  saving.give_way()
  (latest, hints) = resumed()
  @hinted = hints

  // A dance that's been renamed elsewhere leaves nothing to undo here, even if it was at its start.
  if @dance is :homemade(_) and kept().attempt is none { end_undo() }

  // Another tab may have saved the very move that this one couldn't. The square is then the same,
  // but it's that tab's move, and ends Undo like any other.
  was_saved_elsewhere = latest != @saved_game and not saving.is_unsaved(@dance)
  if latest == @game and not was_saved_elsewhere { return }

  // Undo's steps and any gesture that's under way were about the square as it stood.
  (@game, @saved_game) = (latest, latest)
  end_undo()
  hand.let_go()
}

fn end_undo() {
  @history.clear()
  @last_win = none
}

pub fn place(index: Int, center: Point) {
  @history.change(edit @game, it => it.place(index, center))
  save()
}

pub fn send_dancer(from: Int, to: Int) {
  @history.change(edit @game, it => it.send_dancer(from, to))
  save()
}

pub fn show_hint() {
  @hinted.push(@next_hint else return)
  save()
}

// Hints stay until the dance has been solved. After that, starting over is a fresh attempt.
pub fn start_over() {
  if @is_solved {
    @history.clear()
    @last_win = (@game, @hinted)
    @hinted = []
  } else {
    @history.record(@game)
  }

  @game = Game(@game.puzzle)
  save()
}

pub fn undo() {
  if not @history.undo(edit @game) { (@game, @hinted) = @last_win.take() else return }
  save()
}

pub fn redo() {
  @history.redo(edit @game)
  save()
}

fn save() {
  attempt = Attempt { rings: @game.rings, dancers_moved: @game.dancers_moved, hinted: @hinted }
  if not saving.record(copy @dance, @game.puzzle, attempt, @stars) { catch_up() }
  if not saving.is_unsaved(@dance) {
    @saved_game = @game
    saving.try_again()
  } else if @is_solved {
    notice.warn_again()
  }
}
