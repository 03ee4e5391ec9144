import test_tabs { open_blank_tab, open_tab }
import ./playing { advice, counts, heading, hint_labels, june, score, solve_june, stars, tap_rings }
import ./storing { stored_june }

with test_tabs

test "an address opens its dance, which plays like any other" {
  tab = open_tab(june())
  expect heading(tab) == "Six for June" and tab.is_visible("Homemade dance")
  expect counts(tab) == "5 7 7 9 7 7" and score(tab) == "42 0 2"
  tab.click("Hint")
  expect hint_labels(tab) == ["Poppy: 7"]
  tap_rings(tab, "lupin broom")
  tab.click("Undo")
  solve_june(tab)
  expect stars(tab) == 2 and advice(tab) == "You moved 2 dancers, right on par, and took 1 hint."
  tab.visit("/?dance=3")
  tab.visit(june())
  expect stars(tab) == 2 and counts(tab) == "7 7 7 7 7 7"
  tab.click("Start over")
  tab.click("Undo")
  tab.click("Next dance")
  expect tab.is_visible("The program") and tab.address() == june()
}

test "with no room to save, a homemade dance still plays, and says so" {
  warning = "This browser wouldn't save this dance, so keep its address."
  tab = open_blank_tab()
  tab.set_storage_full(true)
  tab.visit(june())
  tap_rings(tab, "iris poppy")
  tab.store(:local, prefix + "another", "")
  expect tab.is_visible(warning) and counts(tab) == "6 7 7 8 7 7"
  tab.set_storage_full(false)
  tap_rings(tab, "poppy")
  expect not tab.is_visible(warning) and stored_june(tab).best == 3
}
