import test_tabs { open_tab }
import ./playing { counts, june }

with test_tabs

test "the address that's copied is whole, and is offered only for a homemade dance" {
  link = june()
  tab = open_tab("{link}&from=a-friend")
  tab.click("Copy address")
  copied = tab.copied() else panic("nothing was copied")
  expect copied.starts_with("http") and copied.ends_with(link)
  expect tab.value("This dance's address") == copied
    and tab.is_visible("Copied. Send it to a friend.")
  tab.visit("/?dance=1")
  expect counts(tab) == "9 8 11" and not tab.is_visible("Copy address")
}
