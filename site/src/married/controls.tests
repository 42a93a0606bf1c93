import test_tabs { wait }
import ../steps { bargain, open_wedding }

with test_tabs

test "Play turns a page every fourteen seconds until it's paused" {
  tab = open_wedding(bargain)
  tab.click("Play")
  wait(29s)
  expect tab.is_visible("Tansy Is Born")
  tab.click("Pause")
  wait(1m)
  expect tab.is_visible("Tansy Is Born")
}

test "a page that's turned by hand gets its full time, and playing ends at the album" {
  tab = open_wedding(bargain)
  tab.click("Play")
  wait(13s)
  tab.click("Turn the page")
  wait(13s)
  expect tab.is_visible("The Turnip Hail")
  wait(5m)
  expect tab.is_visible("A Weathered Peace")
}

test "Enter turns the pages, straight after the signing" {
  tab = open_wedding(bargain)
  tab.press("enter")
  tab.press("enter")
  expect tab.is_visible("Tansy Is Born")
}
