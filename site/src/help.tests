import test_tabs { open_tab }
import ./measuring { measure_in }

with test_tabs

test "the help's three pictures show rings that overlap, touch and are too far apart" {
  tab = open_tab("/")
  tab.click("How to play")
  contacts = [1, 2, 3].map(n => {
    floors = measure_in(tab, "figure:nth-child({n}) svg", 330, ".floor")
    floors[0].circle().contact(floors[1].circle())
  })

  expect contacts == [:overlapping, :touching, :apart]
  expect tab.texts(test_tabs.css("figcaption"))
    == ["Overlapping", "Touching: 0 to 20 cm", "Too far apart"]
}

test "the help explains the workshop, and opens from it" {
  tab = open_tab("/?workshop")
  tab.click("How to play")
  expect tab.is_visible("The workshop") and tab.has_text(test_tabs.css(".help"), "would jam")
}

test "the help mentions Rename" {
  tab = open_tab("/")
  tab.click("How to play")
  expect tab.has_text(test_tabs.css(".help"), "Rename any homemade dance")
}
