// Which dance an address opens, and which address a dance is given.
import test_tabs { css, open_blank_tab, open_tab }
import ./playing { center, choose, counts, heading, june, score, solve_first_dance, tap_rings }

with test_tabs

test "Next dance goes on, and the page comes back to it" {
  tab = open_tab("/")
  solve_first_dance(tab)
  tab.click("Next dance")
  expect tab.address() == "/?dance=2" and tab.count(css(".evening")) == 0
  tab.visit("/")
  expect heading(tab) == "The Go-Between"
}

test "an encore's address gives a friend the same square" {
  tab = open_tab("/")
  choose(tab, "Random encore")
  friend = open_tab(tab.address(), browser: "phone")
  expect heading(friend) == "Encore"
  expect counts(friend) == counts(tab) and center(friend, "poppy") == center(tab, "poppy")
}

test "an encore that the page came back to can be shared by its address" {
  tab = open_tab("/?dance=517")
  tab.click("Hint")
  tab.visit("/")
  expect tab.is_visible("Dance 517") and tab.address() == "/?dance=517"
}

test "however a dance was reached, its address gives a newcomer the same one" {
  set_time_limit(2m)
  (tab, newcomer) = (open_blank_tab(), open_blank_tab(browser: "phone"))
  for last_played in [1, 5, 517] {
    tab.visit("/?dance={last_played}")
    tab.click("Hint")
    for address in ["/", "/?dance=3", "/?dance=10000", "/?dance=waltz", "/?from=a-friend"] {
      tab.visit(address)
      newcomer.visit(tab.address())
      expect newcomer.texts(css("hgroup p")) == tab.texts(css("hgroup p"))
    }
  }
}

test "an address with no such dance opens the usual one" {
  for dance in ["0", "10000", "waltz"] {
    expect heading(open_tab("/?dance={dance}")) == "First Steps"
  }
}

test "a link that was shared earlier opens its square, whichever dance was being played" {
  tab = open_tab("/")
  tap_rings(tab, "lupin poppy")
  tab.visit("/?dance=517")
  expect counts(tab) == "12 9 7 7 6 8 5" and score(tab) == "54 0 7"
  expect center(tab, "poppy") == (85, -339) and center(tab, "sage") == (-637, -135)
}

test "the bare address resumes a homemade dance just if it was played last" {
  tab = open_tab("/?dance=4")
  tab.click("Hint")
  tab.visit(june())
  tap_rings(tab, "iris poppy")
  tab.visit("/")
  expect tab.address() == june() and counts(tab) == "6 7 7 8 7 7"
  tab.visit("/?dance=3")
  tab.click("Hint")
  tab.visit("/")
  expect tab.address() == "/?dance=3"
  tab.store(:local, "drum-tower-last-homemade", "AEDA")
  tab.visit("/")
  expect heading(tab) == "First Steps"
}
