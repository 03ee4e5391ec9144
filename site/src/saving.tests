// What two tabs keep, in a browser whose storage fills and is freed.
import test_tabs { BrowserTab, css, open_tab }
import ./playing {
  choose, counts, heading, link_to, listed, rename_to, score, send, solve_first_dance, solve_june,
  stars,
}
import ./samples { six_for_june }

with test_tabs

const notice = "Your changes couldn't be saved on this device."

fn june() -> Text { link_to(six_for_june()) }
fn hints(tab: BrowserTab) -> Int { tab.count(css(".chalk")) }

fn while_full(tab: BrowserTab, play: fn()) {
  tab.set_storage_full(true)
  play()
  tab.set_storage_full(false)
}

fn win_june_in_another_tab() {
  other = open_tab(june())
  solve_june(other)
  other.close()
}

test "a move that wasn't saved gives way to another tab's win" {
  tab = open_tab(june())
  while_full(tab, () => send(tab, "lupin", "iris"))
  win_june_in_another_tab()
  expect counts(tab) == "7 7 7 7 7 7" and score(tab) == "42 2 2" and stars(tab) == 3
  tab.press("ctrl+z")
  tab.reload()
  expect stars(tab) == 3 and listed(tab) == ["Six for June 3"]
}

test "renaming after a failed save keeps another tab's win" {
  tab = open_tab(june())
  while_full(tab, () => tab.click("Hint"))
  win_june_in_another_tab()
  rename_to(tab, "Reel")
  tab.reload()
  expect listed(tab) == ["Reel 3"]
}

test "renaming after a failed save doesn't replace a copy that another tab has won" {
  tab = open_tab(link_to(six_for_june(title: "Six for Jume")))
  while_full(tab, () => {
    tab.visit(june())
    choose(tab, "Six for Jume, 0 of 3 stars")
  })

  win_june_in_another_tab()
  rename_to(tab, "Six for June")
  expect tab.has_text(css("dialog .alert"), "You've already played this same dance")
  tab.reload()
  expect heading(tab) == "Six for Jume" and listed(tab) == ["Six for June 3", "Six for Jume 0"]
}

test "once there's room, numbered dances are saved again, whatever another tab has done" {
  tab = open_tab("/")
  while_full(tab, () => {
    solve_first_dance(tab)
    tab.click("Dismiss")
  })

  other = open_tab("/?dance=3")
  other.click("Hint")
  other.close()
  choose(tab, "The Go-Between, 0 of 3 stars")
  tab.click("Hint")
  tab.visit("/")
  expect tab.address() == "/?dance=2" and hints(tab) == 1
  choose(tab, "Four-Leaf Clover, 0 of 3 stars")
  expect hints(tab) == 1
  choose(tab, "First Steps, 3 of 3 stars")
  expect stars(tab) == 3
}

test "a win that can't be saved says so, even after the notice was dismissed" {
  tab = open_tab("/")
  tab.set_storage_full(true)
  send(tab, "broom", "poppy")
  expect tab.is_visible(notice)
  tab.click("Dismiss")
  send(tab, "broom", "lupin")
  expect not tab.is_visible(notice)
  playing.drag(tab, (428, 325), (-84, -429))
  expect stars(tab) == 3 and tab.is_visible(notice)
}

// How many rings, trees and wells there are.
fn pieces(tab: BrowserTab) -> List<Int> {
  [".ring", ".landmark.tree", ".landmark.well"].map(selector => tab.count(css(selector)))
}

test "a change to the draft that wasn't saved gives way to another tab's" {
  tab = open_tab("/?workshop")
  while_full(tab, () => tab.click("Add a ring"))
  other = open_tab("/?workshop")
  for kind in ["tree", "well"] { other.click("Add a {kind}") }
  tab.click("Add a ring")
  for either in [tab, other] {
    expect pieces(either) == [1, 1, 1]
    either.reload()
    expect pieces(either) == [1, 1, 1]
  }
}
