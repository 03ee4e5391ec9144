// The draft that's being worked on. Every change to it is saved at once, and every tab follows.
import extra/undo { History }
import ./arranging
import ./draft { Draft }
import ./geometry { Point }
import ./hand
import ./homemade { Title }
import ./saving
import ./screen
import ./square { Square }

pub live draft = saving.draft

// It outlasts a visit to a dance, so that Undo can lead back past a Remix.
var history = History<Draft>.new()

// Undo takes back a burst of typing as one step.
var is_typing = false

pub live can_undo = @history.can_undo()
pub live can_redo = @history.can_redo()

// Another tab has changed the draft. Undo's steps and any gesture were about it as it stood.
pub fn catch_up() {
  @history.clear()
  @is_typing = false
  arranging.let_go()
  if screen.current == :workshop { hand.let_go() }
}

// Makes a change as one step to undo.
fn change<E>(make_change: fn(edit Draft) fails E) fails E {
  update(whole => @history.change(edit whole, it => make_change(edit it)))
}

fn update<E>(make_change: fn(edit Draft) fails E) fails E {
  var changed = copy @draft
  make_change(edit changed)
  @is_typing = false
  if changed != @draft { saving.record_draft(changed) }
}

pub fn rearrange(make_change: fn(edit Square)) {
  var square = copy @draft.square
  make_change(edit square)
  change(it => it.rearrange(square))
}

pub fn remix(square: Square) { change(it => it = Draft.of(square)) }

pub fn retitle(title: Title) {
  if title == @draft.title { return }
  if not @is_typing { @history.record(@draft) }
  update(it => it.retitle(title))
  @is_typing = true
}

pub fn stop_typing() { @is_typing = false }

pub fn place(index: Int, center: Point) { change(it => it.place(index, center)) }
pub fn send_dancer(from: Int, to: Int) { change(it => it.send_dancer(from, to)) }

// Going on or back isn't a step to undo. Undo returns to where each change was made.
pub fn go_on() { update(it => it.go_on()) }
pub fn go_back() { update(it => it.go_back()) }

pub fn undo() { update(it => @history.undo(edit it)) }
pub fn redo() { update(it => @history.redo(edit it)) }
