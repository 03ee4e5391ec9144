// Which piece the keys act on, which is the one that has the focus. A browser would focus whatever
// is drawn on top, so the square stops that, and each press hands over the piece that it chooses.
import browser
import ./square { Piece }

// The focus is outlined only from the first key after a press.
pub var is_in_use = true

pub fn note_key() { @is_in_use = true }

pub fn id_of(piece: Piece) -> HtmlName {
  match piece {
    :ring(i) => "ring-{i}"
    :landmark(i) => "prop-{i}"
  }
}

// `Window.focus` could scroll the square from under the pointer.
pub fn give_to(chosen: Piece?) {
  @is_in_use = false
  if chosen is some(piece) {
    document.query_selector("#{id_of(piece)}")?.focus(prevent_scroll: true)
  } else {
    document.active_element?.blur()
  }
}
