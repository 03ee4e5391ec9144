// A saved value that's always what the browser has stored. A `storage.slot` won't do: after a
// failed save it keeps the value that was refused, and stops hearing other tabs.
import json { Json }
import storage

pub helper locker<T: Json + Copy + Owned>(
  key: Str,
  default: T,
  from_text: fn(Str) -> T?,
  on.outside_change,
) {
  var text = Storage.get(:local, key)
  var found = if @text is some(text) { from_text(text) } else { none }

  // Whether `text` is this tab's own, and so has nothing in it that couldn't be read.
  var is_own = false

  pub live value = @found else default

  live other_tabs = storage.watch(key, on.outside_change: if read_again() { on.outside_change() })

  // Returns true if another tab had changed it.
  pub fn read_again() -> Bool {
    latest = Storage.get(:local, key)
    if latest == @text { return false }
    (@text, @is_own) = (latest, false)
    @found = if latest is some(text) { from_text(text) } else { none }
    true
  }

  // Returns false, and changes nothing, if the browser won't store it.
  pub fn set(value: T) -> Bool {
    encoded = json.encode(value)
    if not Storage.set(:local, key, encoded) { return false }
    if not @is_own { keep_if_damaged() }
    (@text, @found, @is_own) = (encoded, value, true)
    true
  }

  // As a slot does, it keeps a copy of a save that it couldn't read in full, if there's room.
  fn keep_if_damaged() {
    earlier = @text else return
    match @found {
      none => _ = Storage.set(:local, "{key}.unread", earlier)
      some(found) => if json.encode(found) != earlier {
        _ = Storage.set(:local, "{key}.replaced", earlier)
      }
    }
  }
}
