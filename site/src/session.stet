// The dance that's being arranged. Every change to it is saved at once, and every tab that
// shows it follows.
import router
import storage
import extra/undo { History }
import ./coaching
import ./game { Game }
import ./geometry { Point }
import ./hand
import ./program { DanceNumber }
import ./progress { Attempt, Progress }

live saved = storage.slot(
  "drum-tower",
  Progress {},
  from_text: Progress.from_save,
  on.outside_change: catch_up(),
)

pub live progress = @saved.value

pub var number: DanceNumber = linked_dance() else @progress.current
pub var game = @progress.resume(@number).0
var history = History<Game>.new()

// The game as this tab last read or saved it. It's behind `game` only while a move is being saved.
var saved_game = @game

// The win that Start over left behind, with its own hints. Undo comes to it after the history's
// steps, and it's kept apart from them since a long history forgets its oldest.
var last_win: (Game, List<Size>)? = none

// The rings whose places in the solution have been shown.
pub var hinted = @progress.resume(@number).1

pub live layout = @game.layout()
pub live stars = coaching.stars(@game, @hinted.size)
pub live next_hint = coaching.next_hint(@game, @hinted)
pub live is_solved = @game.is_solved()
pub live is_untouched = @game == Game(@game.puzzle)
pub live can_undo = @history.can_undo() or @last_win is not none
pub live can_redo = @history.can_redo()

fn linked_dance() -> DanceNumber? { DanceNumber.of(try (try router.query("dance")).to_int()) }

// An address with no number gives a newcomer the first dance, so it has to name any other.
task name_resumed_dance {
  if linked_dance() is none and @number != 1 { router.replace("?dance={@number}") }
}

pub fn open(dance: DanceNumber) {
  @number = dance
  (@game, @hinted) = @progress.resume(dance)
  end_undo()
  router.replace("?dance={dance}")
  save()
}

// Takes up what another tab has done to this dance, which the next save would otherwise erase.
fn catch_up() {
  (latest, hints) = @progress.resume(@number)
  @hinted = hints
  if latest == @saved_game { return }

  // Undo's steps and any gesture that's under way were about the square as it stood.
  (@game, @saved_game) = (latest, latest)
  end_undo()
  hand.let_go()
}

fn end_undo() {
  @history.clear()
  @last_win = none
}

pub fn place(index: Int, center: Point) {
  @history.change(edit @game, it => it.place(index, center))
  save()
}

pub fn send_dancer(from: Int, to: Int) {
  @history.change(edit @game, it => it.send_dancer(from, to))
  save()
}

pub fn show_hint() {
  @hinted.push(@next_hint else return)
  save()
}

// Hints stay until the dance has been solved. After that, starting over is a fresh attempt.
pub fn start_over() {
  if @is_solved {
    @history.clear()
    @last_win = (@game, @hinted)
    @hinted = []
  } else {
    @history.record(@game)
  }

  @game = Game(@game.puzzle)
  save()
}

pub fn undo() {
  if not @history.undo(edit @game) { (@game, @hinted) = @last_win.take() else return }
  save()
}

pub fn redo() {
  @history.redo(edit @game)
  save()
}

fn save() {
  attempt = Attempt { rings: @game.rings, dancers_moved: @game.dancers_moved, hinted: @hinted }
  (dance, earned, played) = (@number, @stars, copy @game)
  @saved.change(it => it.record(dance, attempt, earned))

  // A save that this tab hadn't heard of runs `catch_up` during that change, which replaces it.
  (@game, @saved_game, @hinted) = (played, played, attempt.hinted)
}
