// What two tabs keep, in a browser whose storage fills and is freed.
import random
import test_tabs { BrowserTab, css, open_tab, role }
import ./keepsake { Keepsake }
import ./making { open_workshop }
import ./moves { Move, make_move, shown }
import ./notice
import ./playing {
  choose, counts, heading, hints, june, listed, rename_to, score, send, solve_first_dance,
  solve_june, stars,
}
import ./progress { Progress }
import ./storing { june_key, while_full }

with test_tabs

fn win_june_in_another_tab() {
  other = open_tab(june())
  solve_june(other)
  other.close()
}

test "a move that wasn't saved gives way to another tab's win" {
  tab = open_tab(june())
  while_full(tab, () => send(tab, "lupin", "iris"))
  win_june_in_another_tab()
  expect counts(tab) == "7 7 7 7 7 7" and score(tab) == "42 2 2" and stars(tab) == 3
  tab.press("ctrl+z")
  tab.reload()
  expect stars(tab) == 3 and listed(tab) == ["Six for June 3"]
}

test "renaming after a failed save keeps another tab's win" {
  tab = open_tab(june())
  while_full(tab, () => tab.click("Hint"))
  win_june_in_another_tab()
  rename_to(tab, "Reel")
  tab.reload()
  expect listed(tab) == ["Reel 3"]
}

test "renaming after a failed save doesn't replace a copy that another tab has won" {
  tab = open_tab(june(title: "Six for Jume"))
  while_full(tab, () => {
    tab.visit(june())
    choose(tab, "Six for Jume, 0 of 3 stars")
  })

  win_june_in_another_tab()
  rename_to(tab, "Six for June")
  expect tab.has_text(css("dialog .alert"), "You've already played this same dance")
  tab.reload()
  expect heading(tab) == "Six for Jume" and listed(tab) == ["Six for June 3", "Six for Jume 0"]
}

test "once there's room, numbered dances are saved again, whatever another tab has done" {
  tab = open_tab("/")
  while_full(tab, () => {
    solve_first_dance(tab)
    tab.click("Dismiss")
  })

  other = open_tab("/?dance=3")
  other.click("Hint")
  other.close()
  choose(tab, "The Go-Between, 0 of 3 stars")
  tab.click("Hint")
  tab.visit("/")
  expect tab.address() == "/?dance=2" and hints(tab) == 1
  choose(tab, "Four-Leaf Clover, 0 of 3 stars")
  expect hints(tab) == 1
  choose(tab, "First Steps, 3 of 3 stars")
  expect stars(tab) == 3
}

test "a win that can't be saved says so, even after the notice was dismissed" {
  tab = open_tab("/")
  tab.set_storage_full(true)
  send(tab, "broom", "poppy")
  expect tab.is_visible(notice.message)
  tab.click("Dismiss")
  send(tab, "broom", "lupin")
  expect not tab.is_visible(notice.message)
  playing.drag(tab, (428, 325), (-84, -429))
  expect stars(tab) == 3 and tab.is_visible(notice.message)
}

test "the notice lasts until all is saved, and comes back at the next failure" {
  tab = open_tab("/")
  for is_dismissed in [true, false] {
    while_full(tab, () => send(tab, "lupin", "poppy"))
    expect tab.has_text(role(:alert), notice.message)
    if is_dismissed { tab.click("Dismiss") }
    send(tab, "poppy", "lupin")
    expect tab.count(role(:alert)) == 0
  }
}

const warning = "This browser wouldn't save this dance, so keep its address."

test "a change to the draft that's saved brings along a homemade win and a numbered one" {
  tab = open_tab(june())
  while_full(tab, () => {
    solve_june(tab)
    expect tab.is_visible(warning)
    choose(tab, "First Steps, 0 of 3 stars")
    solve_first_dance(tab)
    tab.click("Remix")
    expect tab.is_visible(notice.message)
  })

  tab.click("Add a tree")
  expect not tab.is_visible(notice.message)
  tab.reload()
  expect counts(tab) == "10 9 9" and tab.count(css(".landmark.tree")) == 3
  expect listed(tab) == ["Six for June 3"] and stored_stars(tab, :first) == 3
}

test "a win that wasn't saved gives way to another tab's renaming, and its stars stay behind" {
  tab = open_tab(june())
  while_full(tab, () => solve_june(tab))
  rename_to(open_tab(june()), "Reel")
  expect heading(tab) == "Six for June" and counts(tab) == "5 7 7 9 7 7"
  expect tab.is_disabled("Undo") and not tab.is_visible(warning)
  tab.reload()
  expect listed(tab).sorted() == ["Reel 0", "Six for June 3"]
}

// How many rings, trees and wells there are.
fn pieces(tab: BrowserTab) -> List<Int> {
  [".ring", ".landmark.tree", ".landmark.well"].map(selector => tab.count(css(selector)))
}

test "a change to the draft that wasn't saved gives way to another tab's" {
  tab = open_tab("/?workshop")
  while_full(tab, () => tab.click("Add a ring"))
  other = open_tab("/?workshop")
  for kind in ["tree", "well"] { other.click("Add a {kind}") }
  tab.click("Add a ring")
  for either in [tab, other] {
    expect pieces(either) == [1, 1, 1]
    either.reload()
    expect pieces(either) == [1, 1, 1]
  }
}

test "unsaved play gives way even to a save that the tab hasn't heard of, and keeps its stars" {
  for place in [Place.first, :june, :workshop] {
    (tab, other) = (open_tab(place.link, browser: place.name), open_tab(place.link))
    button = if place == :workshop { "Add a ring" } else { "Hint" }
    for _ in 0..3 { other.click(button) }
    while_full(tab, () => match place {
      :first => solve_first_dance(tab)
      :june => solve_june(tab)
      else => tab.click(button)
    })

    for key in other.stored_keys(:local) {
      tab.store(:local, key, other.stored(:local, key), is_heard: false)
    }

    tab.click(if place == :workshop { button } else { "Start over" })
    expect shown(tab) == shown(other)
    tab.reload()
    expect shown(tab) == shown(other)
    expect stored_stars(tab, place) == if place == :workshop { 0 } else { 3 }
  }
}

test "another tab's move saves the stars of a win that it overtakes" {
  for place in [Place.first, :june] {
    tab = open_tab(place.link)
    while_full(tab, () => if place == :june { solve_june(tab) } else { solve_first_dance(tab) })
    other = open_tab(place.link)
    expect stars(tab) == 3
    send(other, "lupin", "broom")
    expect shown(tab) == shown(other) and stars(tab) == 0 and tab.is_disabled("Undo")
    expect stored_stars(tab, place) == 3 and tab.count(role(:alert)) == 0
    expect other.is_enabled("Undo")
  }
}

test "another tab's move ends Undo even if it's the one that this tab couldn't save" {
  for place in [Place.first, :june] {
    tab = open_tab(place.link)
    while_full(tab, () => send(tab, "lupin", "broom"))
    open_tab("/?dance=3").click("Hint")
    expect tab.is_enabled("Undo")
    other = open_tab(place.link)
    send(other, "lupin", "broom")
    expect shown(tab) == shown(other) and tab.is_disabled("Undo")
  }
}

table Place | link: Text   | title: Str {
  first     | "/?dance=1"  | "First Steps"
  second    | "/?dance=2"  | "The Go-Between"
  june      | june()       | "Six for June"
  workshop  | "/?workshop" | ""
}

fn stored_stars(tab: BrowserTab, place: Place) -> Int {
  numbered = Progress.from_save(tab.stored(:local, "drum-tower") else "") else Progress {}
  match place {
    :first => numbered.stars(1)
    :second => numbered.stars(2)
    :june => Keepsake.from_save(tab.stored(:local, june_key()) else "").best
    :workshop => 0
  }
}

// The rules of saving, from README.md's words. There are two tabs, which are numbered 0 and 1.
type Model {
  is_full: Bool = false,
  saved: Map<Place, Text> = Map(),
  best: Map<Place, Int> = Map(),
  unsaved: Map<(Int, Place), Text> = Map(),
  won: Map<(Int, Place), Int> = Map(),
}

fn Model.shown(self, tab: Int, place: Place) -> Text {
  @unsaved.get((tab, place)) else @saved[place]
}

fn Model.play(edit self, tab: Int, place: Place, square: Text, earned: Int) {
  @unsaved[(tab, place)] = square
  @won[(tab, place)] = max(earned, @won.get((tab, place)) else 0)
  if @is_full { return }
  for each_place in Place.all {
    @save_stars(tab, each_place)
    latest = @unsaved.swap_remove((tab, each_place)) else continue
    if latest == @saved[each_place] { continue }
    @saved[each_place] = latest
    _ = @unsaved.swap_remove((1 - tab, each_place))
    @save_stars(1 - tab, each_place)
  }
}

fn Model.save_stars(edit self, tab: Int, place: Place) {
  @best[place] = max(@best[place], @won.swap_remove((tab, place)) else 0)
}

fn Model.reload(edit self, tab: Int) {
  @unsaved.retain((key, _) => key.0 != tab)
  @won.retain((key, _) => key.0 != tab)
}

// A move, or all of those that win the dance.
fn draw_moves(edit rng: random.Rng, place: Place) -> List<Move> {
  match (place, rng.below(6)) {
    (:workshop, 0 | 1) => [:press("Undo")]
    (:workshop, _) => [:press("Add a ring")]
    (:june, 0 | 1) => [
      :press("Start over"), :send_by_keys("iris", "poppy"), :send_by_keys("iris", "poppy"),
    ]
    (:first, 0 | 1) => [
      :press("Start over"), :send_by_keys("broom", "poppy"), :send_by_keys("broom", "lupin"),
      :drag_broom_home,
    ]
    (_, 2) => [:press("Hint")]
    (_, 3) => [:press("Undo")]
    (_, 4) => [:press("Start over")]
    else => [:send_by_keys("lupin", "broom")]
  }
}

fn go_to(tab: BrowserTab, place: Place) {
  if place == :workshop { return open_workshop(tab) }
  choose(tab, css(".tile .title", showing: place.title))
}

fn play_at_random(seed: u64) {
  browser = "seed {seed}"
  tabs = List.filled_by(2, _ => open_tab(Place.first.link, browser: browser))
  var model = Model {}, rng = random.new(seed), places = [Place.first, Place.first]
  for place in reverse Place.all {
    tabs[0].visit(place.link)
    (model.saved[place], model.best[place]) = (shown(tabs[0]), 0)
  }

  for _ in 0..60 {
    who = rng.below(2)
    tab = tabs[who]
    match rng.below(12) {
      0..=2 => {
        model.is_full = not model.is_full
        tab.set_storage_full(model.is_full)
      }
      3 => {
        tab.reload()
        model.reload(who)
      }
      4..=6 => {
        // Tabs are often brought together, since that's where their changes meet.
        place = if places[0] == places[1] { Place.all[rng.below(4)] } else { places[1 - who] }
        if place == places[who] { continue }
        go_to(tab, place)
        places[who] = place
        if place != :workshop { model.play(who, place, model.shown(who, place), 0) }
      }
      else => for move in draw_moves(edit rng, places[who]) {
        if move is :press(button) and not (tab.is_visible(button) and tab.is_enabled(button)) {
          continue
        }

        before = shown(tab)
        make_move(tab, move)
        if shown(tab) != before { model.play(who, places[who], shown(tab), stars(tab)) }
      }
    }

    for i, either in tabs { expect shown(either) == model.shown(i, places[i]) }
    for place in Place.all { expect stored_stars(tab, place) == model.best[place] }
  }

  tabs[1].close()
  for place in Place.all {
    tabs[0].visit(place.link)
    expect shown(tabs[0]) == model.saved[place]
  }

  tabs[0].close()
}

test "however two tabs play as the storage fills and is freed, what's kept agrees with a model" {
  set_time_limit(10m)
  for seed in 1..=3 { play_at_random(u64(seed)) }
}
