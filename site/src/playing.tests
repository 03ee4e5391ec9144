// Works the page as a player would. Places are given in the square's own centimeters.
import test_tabs { BrowserTab, css }
import ./address
import ./game { Game }
import ./homemade { Homemade, Title }
import ./program
import ./samples { six_for_june }
import ./troupe

pub fn point(tab: BrowserTab, x: Int, y: Int) { tab.point_at(css(".board"), F64(x), F64(y)) }

// Presses at one place and moves to another, without letting go.
pub fn hold(tab: BrowserTab, from: (Int, Int), to: (Int, Int)) {
  point(tab, from.0, from.1)
  tab.pointer_down()
  point(tab, to.0, to.1)
}

pub fn drag(tab: BrowserTab, from: (Int, Int), to: (Int, Int)) {
  hold(tab, from, to)
  tab.pointer_up()
}

pub fn click_at(tab: BrowserTab, x: Int, y: Int) {
  point(tab, x, y)
  tab.pointer_down()
  tab.pointer_up()
}

// Taps each of the named rings in turn.
pub fn tap_rings(tab: BrowserTab, names: Str) {
  for name in names.words() {
    (x, y) = center(tab, name)
    click_at(tab, x, y)
  }
}

// Presses Tab, or Shift and Tab, until the target has the focus.
pub fn tab_to(tab: BrowserTab, target: Str, key: Str = "tab") {
  for _ in 0..30 {
    if tab.is_focused(target) { return }
    tab.press(key)
  }

  panic("the focus never got there")
}

pub fn enter(tab: BrowserTab, target: Str, key: Str = "tab") {
  tab_to(tab, target, key: key)
  tab.press("enter")
}

// Solves the first dance in par, from its start.
pub fn solve_first_dance(tab: BrowserTab) {
  tap_rings(tab, "broom poppy lupin")
  drag(tab, (428, 325), (-84, -429))
}

pub fn ring(name: Str) -> Text { css(".ring.troupe-{name}") }

pub fn center(tab: BrowserTab, name: Str) -> (Int, Int) {
  transform = tab.attribute(ring(name), "transform") else panic("the ring has no transform")
  [x, y] = transform.replace("translate(", "").replace(")", "").words().list()
    else panic("it isn't a point")
  (x.to_int() else panic("x isn't a number"), y.to_int() else panic("y isn't a number"))
}

// A pointer can't be placed more finely than a pixel, which is two or three centimeters.
pub fn is_near(a: (Int, Int), b: (Int, Int)) -> Bool {
  (a.0 - b.0).abs() <= 4 and (a.1 - b.1).abs() <= 4
}

pub fn gaps(tab: BrowserTab) -> List<Text> { tab.texts(css(".links .state")) }
pub fn counts(tab: BrowserTab) -> Text { tab.texts(css(".ring .count")).join(" ") }
pub fn giver(tab: BrowserTab) -> Text { tab.texts(css(".giver .name")).join(" ") }
pub fn advice(tab: BrowserTab) -> Text { tab.texts(css(".advice p")).join("") }

// The number of dancers, how many have been moved, and par.
pub fn score(tab: BrowserTab) -> Text { tab.texts(css(".score dd")).join(" ") }

pub fn link_to(dance: Homemade) -> Text { "/?h={address.code_of(dance)}" }

pub fn june(title: Title = "Six for June") -> Text { link_to(six_for_june(title: title)) }
pub fn july() -> Text { june(title: "Six for July") }

// Solves June in par, from its start.
pub fn solve_june(tab: BrowserTab) { tap_rings(tab, "iris poppy poppy") }

pub fn stars(tab: BrowserTab) -> Int { tab.count(css(".advice .earned")) }
pub fn hints(tab: BrowserTab) -> Int { tab.count(css(".chalk")) }

// What each hint says, as in "Poppy: 7".
pub fn hint_labels(tab: BrowserTab) -> List<Text> { tab.texts(css(".chalk text")) }

pub fn heading(tab: BrowserTab) -> Text { tab.texts(css("hgroup h2")).join("") }

pub fn rename_to(tab: BrowserTab, title: Str) {
  tab.click("Rename")
  tab.type("Title", title)
  tab.click("Save")
}

// The homemade dances in their order, each with its best stars, as in "Reel 3".
pub fn listed(tab: BrowserTab) -> List<Text> {
  tab.click("All dances")
  var found = List<Text>()
  for i, title in tab.texts(css(".homemade .title")) {
    found.push("{title} {tab.count(css(".homemade li:nth-child({i + 1}) .earned"))}")
  }

  tab.click("Close")
  found
}

// Presses a button in All dances, which has to close it.
pub fn choose(tab: BrowserTab, button: Str) {
  tab.click("All dances")
  tab.click(button)
  expect not tab.is_visible("The program")
}

// Sends a dancer by keyboard, which needs no layout.
pub fn send(tab: BrowserTab, from: Str, to: Str) {
  for name in [from, to] { tab.press_in(ring(name), "enter") }
  tab.press("escape")
}

// Plays the maker's solution with the pointer, aiming each ring a little carelessly.
pub fn play_solution(tab: BrowserTab, dance: program.DanceNumber) {
  var game = Game(program.puzzle(dance))
  solution = copy game.puzzle.solution
  for to, wanted in solution {
    for from, spare in solution {
      while game.rings[to].dancers < wanted.dancers and game.rings[from].dancers > spare.dancers {
        game.send_dancer(from, to)
        send(tab, troupe.of(from).name, troupe.of(to).name)
      }
    }
  }

  // A ring can be drawn aside by a neighbor that hasn't moved yet, so there's a second round.
  for _ in 0..2 {
    for i, wanted in solution {
      (x, y) = center(tab, troupe.of(i).name)
      is_off = (x - wanted.center.x).abs() + (y - wanted.center.y).abs() > 16
      if is_off {
        drag(tab, (x, y), (wanted.center.x + 6, wanted.center.y - 6))
      }
    }
  }
}
