// The draft that's being worked on. Every change to it is saved at once, and every tab follows.
import storage
import extra/undo { History }
import ./arranging
import ./draft { Draft }
import ./homemade { longest_title }
import ./square { Square }

live saved = storage.slot(
  "drum-tower-draft",
  Draft.of(Square {}),
  from_text: Draft.from_save,
  on.outside_change: catch_up(),
)

pub live draft = @saved.value

// It outlasts a visit to a dance, so that Undo can lead back past a Remix.
var history = History<Draft>.new()

// Undo takes back a burst of typing as one step.
var is_typing = false

pub live can_undo = @history.can_undo()
pub live can_redo = @history.can_redo()

// Undo's steps and any gesture that's under way were about the draft as it stood.
fn catch_up() {
  @history.clear()
  @is_typing = false
  arranging.let_go()
}

fn change<E>(make_change: fn(edit Draft) fails E) fails E {
  var changed = copy @draft
  @history.change(edit changed, it => make_change(edit it))
  save(changed)
}

fn save(changed: Draft) {
  @is_typing = false
  if changed != @draft { @saved.set(changed) }
}

pub fn rearrange(make_change: fn(edit Square)) {
  var square = copy @draft.square
  make_change(edit square)
  change(it => it.rearrange(square))
}

pub fn retitle(typed: Str) {
  var changed = copy @draft
  changed.retitle(typed.first_chars(longest_title))
  if changed == @draft { return }
  if not @is_typing { @history.record(@draft) }
  save(changed)
  @is_typing = true
}

pub fn stop_typing() { @is_typing = false }

pub fn undo() {
  var changed = copy @draft
  @history.undo(edit changed)
  save(changed)
}

pub fn redo() {
  var changed = copy @draft
  @history.redo(edit changed)
  save(changed)
}
