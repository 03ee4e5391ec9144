import test_tabs { css, open_blank_tab, open_tab }
import ./making { open_workshop, scramble_garland }
import ./playing {
  choose, counts, enter, heading, hint_labels, hints, june, link_to, listed, rename_to, ring, score,
  solve_june, stars, tap_rings,
}
import ./samples
import ./storing { everything_stored }

with test_tabs

test "a renamed dance keeps its square, score, hints, Undo and Redo" {
  tab = scramble_garland()
  tap_rings(tab, "poppy iris iris")
  tab.type("Title", "Six for Jume")
  tab.click("Finish")
  tap_rings(tab, "iris poppy iris")
  tab.click("Hint")
  tab.click("Rename")
  expect tab.value("Title") == "Six for Jume" and tab.is_focused("Title")
  tab.type("Title", "Six for June")
  tab.press("enter")
  expect heading(tab) == "Six for June" and tab.address() == june() and tab.is_focused("Rename")
  expect counts(tab) == "6 7 7 8 7 7" and score(tab) == "42 1 2"
  expect hint_labels(tab) == ["Poppy: 7"]
  tab.click("Undo")
  expect counts(tab) == "5 7 7 9 7 7" and score(tab) == "42 0 2" and heading(tab) == "Six for June"
  expect tab.is_disabled("Undo")
  rename_to(tab, "June")
  tab.click("Redo")
  tap_rings(tab, "iris poppy")
  expect stars(tab) == 2 and listed(tab) == ["June 2"]
}

test "a renamed dance keeps its stars, and the win that Undo brings back" {
  tab = open_tab(june())
  solve_june(tab)
  tab.click("Start over")
  rename_to(tab, "Midsummer Eve")
  expect listed(tab) == ["Midsummer Eve 3"]
  tab.click("Undo")
  expect stars(tab) == 3
  tab.reload()
  expect heading(tab) == "Midsummer Eve" and stars(tab) == 3
  tab.visit("/")
  expect heading(tab) == "Midsummer Eve" and stars(tab) == 3
}

test "the new title is saved at once, with the attempt and its hints" {
  tab = open_tab(june())
  tap_rings(tab, "iris poppy")
  tab.click("Hint")
  open_tab("/?dance=2").click("Hint")
  rename_to(tab, "Reel")
  tab.visit("/")
  expect tab.address() == june(title: "Reel") and hint_labels(tab) == ["Poppy: 7"]
  expect counts(tab) == "6 7 7 8 7 7" and score(tab) == "42 1 2"
}

test "a renamed dance keeps its place in the list, and the draft is left alone" {
  set_time_limit(2m)
  tab = scramble_garland()
  for (title, giver, taker) in [("One", "poppy", "iris"), ("Two", "lupin", "fern")] {
    tap_rings(tab, "{giver} {taker} {taker}")
    tab.type("Title", title)
    tab.click("Finish")
    open_workshop(tab)
    tap_rings(tab, "{taker} {giver} {giver} {taker}")
  }

  tap_rings(tab, "iris poppy poppy")
  tab.type("Title", "Three")
  tab.click("Finish")
  choose(tab, "Two, 0 of 3 stars")
  rename_to(tab, "Reel")
  expect counts(tab) == "7 5 7 7 9 7" and listed(tab) == ["Three 0", "Reel 0", "One 0"]
  tab.reload()
  expect listed(tab) == ["Three 0", "Reel 0", "One 0"]
  open_workshop(tab)
  expect tab.value("Title") == "Three" and counts(tab) == "9 7 7 5 7 7"
}

test "the copied address has the new title, and the old one opens a dance that's unplayed" {
  title = "<b>Été</b> & 夏 #1?"
  tab = open_tab(june())
  solve_june(tab)
  rename_to(tab, title)
  expect stars(tab) == 3
  tab.click("Copy address")
  copied = tab.copied() else panic("nothing was copied")
  expect copied.ends_with(tab.address())
  friend = open_tab("/?{copied.cut('?').1 else panic("it has no query")}", browser: "phone")
  expect heading(friend) == title and counts(friend) == "5 7 7 9 7 7" and score(friend) == "42 0 2"
  tab.visit(june())
  expect heading(tab) == "Six for June" and counts(tab) == "5 7 7 9 7 7" and score(tab) == "42 0 2"
  expect listed(tab) == ["Six for June 0", "{title} 3"]
}

test "Escape, Cancel and saving the same title change nothing" {
  link = "{june()}&from=a-friend"
  tab = open_tab(link)
  open_tab("/?dance=2").click("Hint")
  before = everything_stored(tab)
  for way in ["Escape", "Cancel", "Save"] {
    tab.click("Rename")
    expect tab.value("Title") == "Six for June"
    if way != "Save" { tab.type("Title", "Oops") }
    if way == "Escape" { tab.press("escape") } else { tab.click(way) }
    expect not tab.is_visible("Save") and tab.is_focused("Rename")
    expect heading(tab) == "Six for June" and tab.address() == link
    expect listed(tab) == ["Six for June 0"] and everything_stored(tab) == before
  }
}

test "a new title is My dance if blank, and has at most 30 characters" {
  tab = open_tab(june())
  for _ in 0..2 {
    rename_to(tab, "   ")
    expect heading(tab) == "My dance" and listed(tab) == ["My dance 0"]
  }

  for letter in ["夏", "🥁"] {
    tab.click("Rename")
    tab.type("Title", letter.repeat(31))
    expect tab.value("Title") == letter.repeat(30) and tab.is_visible("30 of 30")
    tab.press("x")
    expect tab.value("Title") == letter.repeat(30)
    tab.click("Save")
    tab.reload()
    expect heading(tab) == letter.repeat(30)
  }
}

test "only a homemade dance offers Rename" {
  tab = open_tab(june())
  expect tab.is_visible("Rename")
  for link in ["/?dance=1", "/?dance=517", "/?workshop"] {
    tab.visit(link)
    expect not tab.is_visible("Rename")
  }
}

test "with no room to save, a dance keeps its old title and its progress, and says so" {
  tab = open_tab(june())
  tap_rings(tab, "iris poppy")
  before = everything_stored(tab)
  tab.set_storage_full(true)
  rename_to(tab, "Reel")
  expect tab.is_visible("This browser wouldn't save the new title, so the dance keeps its old one.")
  expect heading(tab) == "Six for June" and tab.address() == june()
  expect counts(tab) == "6 7 7 8 7 7" and everything_stored(tab) == before
  tab.set_storage_full(false)
  tab.click("Save")
  expect heading(tab) == "Reel" and counts(tab) == "6 7 7 8 7 7" and listed(tab) == ["Reel 0"]
}

test "renaming saves a win that the browser had had no room for" {
  tab = open_tab(june())
  tab.set_storage_full(true)
  solve_june(tab)
  tab.set_storage_full(false)
  rename_to(tab, "Reel")
  expect listed(tab) == ["Reel 3"] and tab.count(css(".alert")) == 0
  tab.reload()
  expect stars(tab) == 3
}

test "a dance can be renamed by keyboard alone, and the field keeps its keys to itself" {
  tab = open_tab(june(title: "Six for Jume"))
  enter(tab, ring("iris"))
  enter(tab, ring("poppy"), key: "shift+tab")
  enter(tab, "Hint")
  enter(tab, "Rename", key: "shift+tab")
  for key in ["control+z", "left", "backspace", "n", "enter"] { tab.press(key) }
  expect heading(tab) == "Six for June" and tab.is_focused("Rename") and not tab.is_visible("Save")
  expect counts(tab) == "6 7 7 8 7 7" and hint_labels(tab) == ["Poppy: 7"]
  tab.press("control+z")
  expect counts(tab) == "5 7 7 9 7 7" and heading(tab) == "Six for June"
}

test "a dance can be renamed by touch, and the widest title fits a screen 390 pixels wide" {
  tab = open_blank_tab()
  tab.add_touch_screen()
  tab.resize(390, 844)
  tab.visit(june(title: "Six for Jume"))
  for target in [ring("iris"), ring("poppy"), "Hint"] { tab.tap(target) }
  for title in ["Six for June", "W".repeat(30)] {
    tab.tap("Rename")
    tab.type("Title", title)
    field = tab.bounding_box("Title")
    expect 0.0 <= field.x and field.x + field.width <= 390.0
    tab.tap("Save")
    expect heading(tab) == title and tab.is_focused("Rename")
    expect counts(tab) == "6 7 7 8 7 7" and hint_labels(tab) == ["Poppy: 7"]
    (words, button) = (tab.bounding_box(css("hgroup h2")), tab.bounding_box("Rename"))
    expect words.x + words.width <= button.x and button.x + button.width <= 390.0
    expect words.y < button.y + button.height / 2.0 < words.y + words.height
    for box in ["html", "hgroup h2"] { expect not tab.overflows_horizontally(css(box)) }
  }
}

test "renaming is refused if it would cost the same dance its progress under that title" {
  set_time_limit(2m)
  for progress in ["star", "hint", "score", "square"] {
    tab = open_tab(june(), browser: progress)
    match progress {
      "star" => {
        solve_june(tab)
        tab.click("Start over")
      }
      "hint" => tab.click("Hint")
      "score" => tap_rings(tab, "iris poppy iris poppy iris")
      else => tab.press_in(ring("fern"), "up")
    }

    tab.visit(june(title: "Six for Jume"))
    tap_rings(tab, "lupin broom")
    before = everything_stored(tab)
    rename_to(tab, "Six for June")
    expect tab.has_text(css(".alert"), "You've already played this same dance under that title.")
    expect heading(tab) == "Six for Jume" and everything_stored(tab) == before
    tab.type("Title", "Reel")
    expect tab.count(css(".alert")) == 0
    tab.click("Save")
    expect heading(tab) == "Reel" and counts(tab) == "5 6 8 9 7 7"
    tab.close()
  }
}

test "a renamed dance replaces an unplayed copy, and a later dance is still the newest" {
  tab = open_tab(june(title: "A"))
  solve_june(tab)
  for title in ["B", "C", "D", "E", "A"] { tab.visit(june(title: title)) }
  rename_to(tab, "C")
  expect stars(tab) == 3 and listed(tab) == ["E 0", "D 0", "B 0", "C 3"]
  rename_to(tab, "B")
  tab.visit(june(title: "F"))
  expect listed(tab) == ["F 0", "E 0", "D 0", "B 3"]
}

test "another dance with the same title doesn't stop a renaming" {
  tab = open_tab(link_to(samples.tight_squeeze()))
  tab.click("Hint")
  tab.visit(june())
  solve_june(tab)
  rename_to(tab, "Tight")
  expect listed(tab) == ["Tight 3", "Tight 0"]
}

test "another tab is left with the old title, as a dance that hasn't been played" {
  (tab, twin) = (open_tab(june()), open_tab(june()))
  tap_rings(twin, "iris poppy")
  twin.click("Hint")
  rename_to(tab, "Reel")
  expect heading(twin) == "Six for June" and counts(twin) == "5 7 7 9 7 7"
  expect hints(twin) == 0 and twin.is_disabled("Undo") and listed(twin) == ["Reel 0"]
  tap_rings(twin, "lupin broom")
  expect counts(tab) == "6 7 7 8 7 7" and listed(tab) == ["Six for June 0", "Reel 0"]

  // The renamed dance is shared with tabs at its new address.
  twin.visit(tab.address())
  tap_rings(twin, "iris poppy")
  expect stars(tab) == 2
}

test "another tab's Undo doesn't bring a win back under the old title" {
  (tab, twin) = (open_tab(june()), open_tab(june()))
  solve_june(twin)
  twin.click("Start over")
  expect twin.is_enabled("Undo")
  rename_to(tab, "Reel")
  expect twin.is_disabled("Undo") and listed(twin) == ["Reel 3"]
}

test "a tab that's behind renames a dance without taking away its win" {
  (winner, straggler) = (open_tab(june(), browser: "phone"), open_tab(june()))
  solve_june(winner)
  for (key, text) in everything_stored(winner) {
    straggler.store(:local, key, text, is_heard: false)
  }

  rename_to(straggler, "Reel")
  straggler.reload()
  expect stars(straggler) == 3 and listed(straggler) == ["Reel 3"]
}

test "when two tabs rename one dance, the first keeps its progress" {
  (tab, twin) = (open_tab(june()), open_tab(june()))
  solve_june(tab)
  twin.click("Rename")
  twin.type("Title", "Reel")
  rename_to(tab, "Reel")
  twin.click("Save")
  expect twin.count(css(".alert")) == 1
  twin.type("Title", "Jig")
  twin.click("Save")
  expect stars(tab) == 3 and counts(twin) == "5 7 7 9 7 7" and listed(tab) == ["Jig 0", "Reel 3"]
}
