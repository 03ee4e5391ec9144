import test_tabs { css, open_tab }
import ./address
import ./playing { counts, heading, june, solve_first_dance, stars }
import ./samples { five_in_a_loop, garland, six_for_june }
import ./storing { everything_stored }

with test_tabs

test "an address that holds no dance says so, changes nothing, and offers the last dance" {
  tab = open_tab("/")
  solve_first_dance(tab)
  before = everything_stored(tab)
  whole = june()
  var loop_start = five_in_a_loop().rings(), too_many = copy six_for_june().puzzle.start
  (loop_start[0].dancers, loop_start[2].dancers) = (8, 12)
  too_many[5].dancers = 8
  links: List<Text> = [
    whole[..whole.size - 1],
    whole[..whole.size - 10],
    "/?h=",
    "/?h",
    "/?dance=2&h=%FF",
    "/?h={address.write("Five", five_in_a_loop(), loop_start)}",
    "/?h={address.write("Six for June", garland(), too_many)}",
  ]
  for link in links {
    tab.visit(link)
    tab.press("ctrl+z")
    expect tab.is_visible("This link doesn't hold a dance.") and tab.is_visible("First Steps")
    expect tab.count(css(".ring")) == 0
      and tab.address() == link
      and everything_stored(tab) == before
  }

  tab.click("Open my last dance")
  expect counts(tab) == "10 9 9" and stars(tab) == 3 and tab.address() == "/?dance=1"
}

test "the last dance may be homemade" {
  tab = open_tab(june())
  tab.visit("/?h=AE")
  tab.click("Open my last dance")
  expect heading(tab) == "Six for June" and tab.address() == june()
}
