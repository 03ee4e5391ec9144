import test_tabs { open_tab }
import ./playing { june }

with test_tabs

test "typing inside a full title drops its last character, in Rename and in the workshop" {
  (renaming, workshop) = (open_tab(june()), open_tab("/?workshop"))
  renaming.click("Rename")
  for tab in [renaming, workshop] {
    tab.type("Title", "Six for Jne and all of my pals")
    for key in ["home"] + List.filled(9, "right") + ["u"] { tab.press(key) }
    expect tab.value("Title") == "Six for June and all of my pal" and tab.is_visible("30 of 30")
  }
}
