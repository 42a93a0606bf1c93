import test_tabs { css }
import ../steps { bargain, elope, open_talks, open_wedding, turn_to, year }

with test_tabs

test "the page after year 12 shows the terms in force and the ledger so far" {
  tab = open_wedding(bargain)
  turn_to(tab, 12)
  tab.click("Turn the page")
  expect year(tab) == "Year 13" and tab.is_visible("The bond stands at 65")
  expect tab.is_visible("11 exchanges left")
  expect tab.texts(css(".ledger td:first-child"))
    == ["Altitude", "Rain", "Inheritance", "Shadow", "Moorings", "Helm"]
  expect tab.texts(css(".ledger .gist"))
    == ["We ride high", "Mostly theirs", "Their heirs", "We get sun", "They pay", "They steer"]
  expect tab.texts(css(".ledger b")) == ["+2", "+2", "+2", "−5", "+2", "+2"]
  tab.click("Let things stand")
  turn_to(tab, 26)
  expect tab.texts(css(".ledger b")) == ["+4", "−2", "+4", "−9", "+4", "+4"]
}

test "an anniversary has to be settled before the page turns, and can't be reopened" {
  tab = open_wedding(bargain)
  for _ in 0..10 { tab.press("enter") }
  expect year(tab) == "Year 13" and tab.is_disabled("Turn the page")
  tab.click("Let things stand")
  tab.press("enter")
  expect year(tab) == "Year 15"
  turn_to(tab, 12, button: "Back")
  tab.click("Turn the page")
  expect tab.is_visible("You let things stand.") and tab.count(css(".choice")) == 0
}

test "no anniversary follows an undocking, so there's nothing to ask before skipping" {
  tab = open_talks()
  elope(tab)
  turn_to(tab, 13)
  tab.click("Let things stand")
  turn_to(tab, 16)
  tab.click(each("Open the album", "Skip to the album"))
  expect tab.texts(css(".finale header > *")) == ["After 16 years", "The Undocking"]
}
