import test_tabs { css, wait }
import ../steps { bargain, click_each, expect_the_bargains_album, open_wedding, turn_to, year }

with test_tabs

test "Play turns a page every fourteen seconds until it's paused" {
  tab = open_wedding(bargain)
  tab.click("Play")
  wait(29s)
  expect tab.is_visible("Tansy Is Born")
  tab.click("Pause")
  wait(1m)
  expect tab.is_visible("Tansy Is Born")
}

test "a page that's turned by hand gets its full time, and playing ends at the album" {
  tab = open_wedding(bargain)
  tab.click("Play")
  wait(13s)
  tab.click("Turn the page")
  wait(13s)
  expect tab.is_visible("The Turnip Hail")
  for _ in 0..2 {
    wait(5m)
    tab.click("Let things stand")
  }

  wait(5m)
  expect tab.is_visible("A Weathered Peace")
}

test "Enter turns the pages, straight after the signing" {
  tab = open_wedding(bargain)
  tab.press("enter")
  tab.press("enter")
  expect tab.is_visible("Tansy Is Born")
}

test "Play waits at each unsettled anniversary" {
  tab = open_wedding(bargain)
  tab.click("Play")
  for expected in ["Year 13", "Year 26"] {
    wait(1h)
    expect year(tab) == expected
    tab.click("Let things stand")
  }
}

test "skipping asks first, until year 26 is settled" {
  tab = open_wedding(bargain)
  for reached in [2, 13, 15, 26] {
    turn_to(tab, reached)
    click_each(tab, ["Skip to the album", "Cancel"])
    if reached is 13 | 26 { tab.click("Let things stand") }
  }

  click_each(tab, ["Back", "Skip to the album"])
  expect_the_bargains_album(tab)
}

test "sending for the envoy turns Play off" {
  tab = open_wedding(bargain)
  tab.click("Play")
  wait(5m)
  expect year(tab) == "Year 13" and tab.texts(css(".toggle")) == ["Pause"]
  click_each(tab, ["Send for the envoy", "Let things stand"])
  wait(1h)
  expect year(tab) == "Year 13" and tab.texts(css(".toggle")) == ["Play"]
}
