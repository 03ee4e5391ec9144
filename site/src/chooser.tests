import json
import test_tabs { css, open_blank_tab, open_tab }
import ./homemade { Homemade }
import ./measuring { measure_in }
import ./playing {
  choose, counts, heading, june, link_to, score, solve_first_dance, solve_june, stars, tap_rings,
}
import ./progress { Progress }
import ./samples { six_for_june }

with test_tabs

test "each tile pictures its own dance's landmarks and rings" {
  tab = open_tab("/")
  tab.click("All dances")
  for dance in 1..=named_dances {
    puzzle = program.puzzle(dance)
    drawn = measure_in(tab, "li:nth-child({dance}) .tile > svg", half_side, "circle")
    expect drawn.map(disc => disc.circle())
      == puzzle.plan.landmarks.map(landmark => landmark.circle)
        + puzzle.start.map(ring => ring.circle())
  }
}

// Gives each draw in turn, from the lowest, and then begins again.
type EveryDraw { draws: Int = 0 }

EveryDraw is Random {
  fn below(edit self, n: Int) -> Int {
    @draws += 1
    (@draws - 1) % n
  }

  fn bytes(edit self, _n: Int) -> List<u8> { panic("an encore takes just one draw") }
}

test "the draws give each encore from 13 to 9999, and nothing else" with Random = EveryDraw {} {
  for number in 13..=9999 { expect random_encore() == number }
  expect random_encore() == 13
}

test "twenty presses of Random encore don't all open the same one" {
  set_time_limit(2m)
  tab = open_tab("/")
  var opened = Set<Int>()
  for _ in 0..20 {
    choose(tab, "Random encore")
    number = tab.address().strip_prefix("/?dance=")?.to_int() else panic("it has no number")
    expect 13 <= number <= 9999 and tab.is_visible("Dance {number}")
    opened.add(number)
  }

  expect opened.size > 1
}

test "the encores that were played are listed, and are taken up as they were left" {
  tab = open_tab("/")
  tab.click("All dances")
  expect not tab.is_visible("Your encores")
  tab.visit("/?dance=517")
  tap_rings(tab, "poppy lupin")
  tab.visit("/?dance=83")
  tab.click("Hint")
  tab.visit("/?dance=600")
  tap_rings(tab, "poppy broom")
  expect tab.is_enabled("Undo")
  tab.click("Undo")
  tab.click("All dances")
  expect tab.is_visible("Your encores") and tab.texts(css(".encores .title")) == ["83", "517"]
  expect tab.count(css(".encores .earned")) == 0 and tab.count(css("[aria-current=true]")) == 0
  tab.click("Encore 517, 0 of 3 stars")
  expect counts(tab) == "11 10 7 7 6 8 5" and score(tab) == "54 1 7"
  expect tab.address() == "/?dance=517"
  tab.click("All dances")
  expect tab.texts(css("[aria-current=true] .title")) == ["517"]
}

test "the list goes from 13 to 9999, and follows another tab while it's open" {
  (tab, other) = (open_tab("/?dance=9999"), open_blank_tab())
  tab.click("Hint")
  tab.click("All dances")
  for dance in [12, 13] {
    other.visit("/?dance={dance}")
    other.click("Hint")
  }

  expect tab.texts(css(".encores .title")) == ["13", "9999"]
}

test "with 300 encores on a phone, each has its stars, and Random encore stays in sight" {
  set_time_limit(2m)
  var saved = Progress {}
  for number in 9700..=9999 { saved.best[number] = 1 + number % 3 }
  tab = open_blank_tab()
  tab.store(:local, "drum-tower", json.encode(saved))
  tab.visit("/")
  tab.click("All dances")
  expect tab.count(css(".encores li")) == 300 and tab.count(css(".encores .earned")) == 600
  expect tab.count(css(".encores li:first-child .earned")) == 2
  last = "Encore 9999, 1 of 3 stars"
  for (width, height) in [(340, 640), (740, 340)] {
    tab.resize(width, height)
    expect not tab.overflows_horizontally(css(".dances"))
    for scrolled_to in ["First Steps, 0 of 3 stars", last] {
      tab.focus(scrolled_to)
      for button in [scrolled_to, "Close", "Random encore"] {
        box = tab.bounding_box(button)
        expect 0.0 < box.y + box.height / 2.0 < F64(height) and box.x + box.width <= F64(width)
      }
    }

    expect tab.bounding_box(last).width >= 44.0 and tab.bounding_box(last).height >= 44.0
  }

  tab.click(last)
  expect tab.is_visible("Dance 9999")
}

test "each homemade dance is listed once, newest first, with its own best stars" {
  tab = open_tab("/?h=AE")
  tab.click("Open my last dance")
  tab.click("All dances")
  expect not tab.is_visible("Homemade")
  for title in ["B", "C", "A"] { tab.visit(june(title: title)) }
  tab.visit(june(title: "C"))
  solve_june(tab)
  tab.click("Start over")
  tab.click("All dances")
  expect tab.is_visible("Homemade") and tab.texts(css(".homemade .title")) == ["A", "C", "B"]
  expect tab.count(css(".homemade .earned")) == 3 and tab.is_visible("C, 3 of 3 stars")
  expect tab.texts(css("[aria-current=true] .title")) == ["C"]
  open_tab(june(title: "D")).close()
  expect tab.texts(css(".homemade .title")) == ["D", "A", "C", "B"]
  tab.click("B, 0 of 3 stars")
  expect not tab.is_visible("The program")
  expect heading(tab) == "B" and tab.address() == june(title: "B")
}

test "dances with one title are told apart, and a damaged key hides no other" {
  first = six_for_june()
  var start = copy first.puzzle.start
  start[4].center.y -= 1
  tab = open_tab(link_to(first))
  solve_june(tab)
  tab.visit(link_to(Homemade.of(first.title, first.square, start) else panic("it's valid")))
  tab.store(:local, shelf.prefix + "AEDA", "")
  tab.click("All dances")
  expect counts(tab) == "5 7 7 9 7 7" and tab.count(css(".homemade li")) == 2
  expect tab.is_visible("Six for June, 0 of 3 stars")
    and tab.is_visible("Six for June, 3 of 3 stars")
}

test "encore 39 is still dance 5, and the page doesn't say that every encore is new" {
  for number in [5, 39] {
    tab = open_tab("/?dance={number}")
    expect counts(tab) == "6 9 10 4 7 6"
    tab.click("All dances")
    expect tab.texts(css("dialog footer p"))
      == ["Send an encore's address to a friend, and they'll get the same square."]
  }
}

test "the program pictures a solution only once the dance has been solved" {
  tab = open_tab("/")
  broom = css("li:first-child .tile .troupe-broom")
  tab.click("All dances")
  expect tab.attribute(broom, "cx") == "428"
  tab.click("Close")
  solve_first_dance(tab)
  tab.click("All dances")
  expect tab.attribute(broom, "cx") == "-84"
}
