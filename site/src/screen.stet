// Which of its screens the page shows.
import router
import ./dance { Dance }
import ./session

pub type Screen = dance | workshop | bad_link

pub var current = linked_screen()

pub live is_dancing = @current == :dance and session.is_solved

fn linked_screen() -> Screen {
  if router.query("workshop") is not none { return :workshop }
  if router.query("h") is not none and session.linked_dance() is none { :bad_link } else { :dance }
}

task arrive {
  if @current == :dance { session.arrive() }
}

pub fn open(dance: Dance) {
  @current = :dance
  session.open(dance)
}

pub fn open_workshop() {
  @current = :workshop
  router.replace("?workshop")
}

pub fn is_playing(dance: Dance) -> Bool { @current == :dance and session.dance == dance }
