// Works the workshop as a player would.
import json
import test_tabs { BrowserTab, css, open_blank_tab, open_tab }
import ./draft { Draft }
import ./playing { center, choose, drag, june, solve_june }
import ./samples { garland, garland_places }
import ./square { Square }
import ./troupe

pub fn open_workshop(tab: BrowserTab) { choose(tab, "Make a dance") }

// The new ring is left selected.
pub fn put_ring(tab: BrowserTab, place: (Int, Int), dancers: Int) {
  tab.click("Add a ring")
  for _ in 7..dancers { tab.click("More dancers") }
  for _ in dancers..7 { tab.click("Fewer dancers") }
  drag(tab, center(tab, troupe.of(tab.count(css(".ring")) - 1).name), place)
}

pub fn toggle_maypoles(tab: BrowserTab, names: Str) {
  for name in names.words() {
    playing.tap_rings(tab, name)
    tab.click("Maypole")
  }
}

pub fn build_garland(tab: BrowserTab) {
  for place in garland_places { put_ring(tab, place, 7) }
  toggle_maypoles(tab, "poppy lupin")
}

pub fn open_square(square: Square) -> BrowserTab {
  tab = open_blank_tab()
  tab.store(:local, "drum-tower-draft", json.encode(Draft.of(square)))
  tab.visit("/?workshop")
  tab
}

pub fn scramble_garland() -> BrowserTab {
  tab = open_square(garland())
  tab.click("Set the start")
  tab
}

pub fn reasons(tab: BrowserTab) -> List<Text> { tab.texts(css(".reason")) }
pub fn pairs(tab: BrowserTab) -> List<Text> { tab.texts(css(".pairs li")) }

pub fn remix_june() -> BrowserTab {
  tab = open_tab(june())
  solve_june(tab)
  tab.click("Remix")
  tab
}
