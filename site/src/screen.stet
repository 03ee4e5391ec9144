// Which of its screens the page shows.
import router
import ./dance { Dance }
import ./session

pub type Screen = dance | bad_link

pub var current = linked_screen()

pub live is_dancing = @current == :dance and session.is_solved

fn linked_screen() -> Screen {
  if router.query("h") is not none and session.linked_dance() is none { :bad_link } else { :dance }
}

task arrive {
  if @current == :dance { session.arrive() }
}

pub fn open(dance: Dance) {
  @current = :dance
  session.open(dance)
}
