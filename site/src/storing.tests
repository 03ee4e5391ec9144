// Looks into the browser's storage, and fills it.
import test_tabs { BrowserTab }
import ./address
import ./homemade { Title }
import ./keepsake { Keepsake }
import ./samples { six_for_june }

pub fn june_key(title: Title = "Six for June") -> Text {
  "drum-tower-homemade/{address.code_of(six_for_june(title: title))}"
}

pub fn stored_june(tab: BrowserTab) -> Keepsake {
  Keepsake.from_save(tab.stored(:local, june_key()) else panic("it isn't saved"))
}

pub fn everything_stored(tab: BrowserTab) -> List<(Text, Text?)> {
  tab.stored_keys(:local).map(key => (key, tab.stored(:local, key)))
}

pub fn while_full(tab: BrowserTab, play: fn()) {
  tab.set_storage_full(true)
  play()
  tab.set_storage_full(false)
}
