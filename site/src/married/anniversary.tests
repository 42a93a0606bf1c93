import test_tabs { BrowserTab, css }
import ../steps {
  bargain, elope, expect_the_bargains_album, open_saved_text, open_talks, open_wedding,
  skip_anniversaries, turn_to, year,
}

with test_tabs

test "the page after year 12 shows the terms in force and the ledger so far" {
  tab = open_wedding(bargain)
  turn_to(tab, 12)
  tab.click("Turn the page")
  expect year(tab) == "Year 13" and tab.is_visible("The bond stands at 65")
  expect tab.is_visible("11 exchanges left")
  expect tab.texts(css(".ledger td:first-child"))
    == ["Altitude", "Rain", "Inheritance", "Shadow", "Moorings", "Helm"]
  expect tab.texts(css(".ledger .gist"))
    == ["We ride high", "Mostly theirs", "Their heirs", "We get sun", "They pay", "They steer"]
  expect tab.texts(css(".ledger b")) == ["+2", "+2", "+2", "−5", "+2", "+2"]
  tab.click("Let things stand")
  turn_to(tab, 26)
  expect tab.texts(css(".ledger b")) == ["+4", "−2", "+4", "−9", "+4", "+4"]
}

test "an anniversary has to be settled before the page turns, and can't be reopened" {
  tab = open_wedding(bargain)
  for _ in 0..10 { tab.press("enter") }
  expect year(tab) == "Year 13" and tab.is_disabled("Turn the page")
  tab.click("Let things stand")
  tab.press("enter")
  expect year(tab) == "Year 15"
  turn_to(tab, 12, button: "Back")
  tab.click("Turn the page")
  expect tab.is_visible("You let things stand.") and tab.count(css(".choice")) == 0
}

test "no anniversary follows an undocking, so there's nothing to ask before skipping" {
  tab = open_talks()
  elope(tab)
  turn_to(tab, 13)
  tab.click("Let things stand")
  turn_to(tab, 16)
  tab.click(each("Open the album", "Skip to the album"))
  expect tab.texts(css(".finale header > *")) == ["After 16 years", "The Undocking"]
}

// The version before the anniversaries saved this, after the bargain was signed in one exchange.
fn open_older_save(stage: Str, events_read: Int) -> BrowserTab {
  terms = `{"terms":["larkmoor","brume","brume","larkmoor","larkmoor","brume"]}`
  text = """
    \{"number":7,"stage":"{stage}","draft":{terms},"proposals":[{terms}],
    "has_eloped":false,"pages_turned":{events_read}}
    """
  open_saved_text(text)
}

test "an older save has let stand the anniversaries behind it, and no others" {
  tab = open_older_save("married", 8)
  expect year(tab) == "Year 16" and tab.is_visible("The bond stands at 63")
  turn_to(tab, 12, button: "Back")
  tab.reload()
  turn_to(tab, 13)
  expect tab.is_visible("You let things stand.")
  turn_to(tab, 26)
  expect tab.is_disabled("Turn the page") and tab.is_visible("11 exchanges left")
  skip_anniversaries(tab)
  expect_the_bargains_album(tab)
}

test "an older save reopens on the same event, on either side of an anniversary" {
  (events_read, expected) = each((6, 12), (7, 15), (12, 25), (13, 28), (18, 37))
  expect year(open_older_save("married", events_read)) == "Year {expected}"
}

test "an older save reopens at its album" {
  expect_the_bargains_album(open_older_save("album", each(0, 18)))
}
