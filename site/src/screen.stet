// Which of its screens the page shows, and so which square a player's moves are made on.
import router
import ./dance { Dance }
import ./geometry { Point }
import ./session
import ./workshop

pub type Screen = dance | workshop | bad_link

pub var current = linked_screen()

pub live is_dancing = @current == :dance and session.is_solved
pub live layout = if @current == :workshop { workshop.draft.layout() } else { session.layout }

fn linked_screen() -> Screen {
  if router.query("workshop") is not none { return :workshop }
  if router.query("h") is not none and session.linked_dance() is none { :bad_link } else { :dance }
}

task arrive {
  if @current == :dance { session.arrive() }
}

pub fn open(dance: Dance) {
  @current = :dance
  session.open(dance)
}

pub fn open_workshop() {
  @current = :workshop
  router.replace("?workshop")
}

pub fn is_playing(dance: Dance) -> Bool { @current == :dance and session.dance == dance }

pub fn place(index: Int, center: Point) {
  if @current == :workshop { workshop.place(index, center) } else { session.place(index, center) }
}

pub fn send_dancer(from: Int, to: Int) {
  if @current == :workshop { workshop.send_dancer(from, to) } else { session.send_dancer(from, to) }
}
