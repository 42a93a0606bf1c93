// Saving the game, and opening a save that's older, damaged or out of range.
import test_tabs { BrowserTab, css }
import ./steps {
  bargain, click_each, expect_the_bargains_album, open_saved_text, open_talks, open_wedding,
  skip_anniversaries, turn_to, year,
}

with test_tabs

test "a save that can't be read leads to the title screen" {
  tab = open_talks()
  tab.store(:local, "game", each("nonsense", `{"number":0,"stage":"talks"}`))
  tab.reload()
  expect tab.is_visible("Receive the envoy")
}

test "a save that fails isn't mistaken for another tab's move" {
  tab = open_talks()
  tab.set_storage_full(true)
  click_each(tab, ["Propose these terms", "We steer", "Propose these terms"])
  tab.set_storage_full(false)
  click_each(tab, ["Mostly ours", "Propose these terms"])
  tab.reload()
  expect tab.count(css(".verdict")) == 3
}

test "Back works in a save that has turned past the last page" {
  tab = open_wedding(bargain)
  tab.store(:local, "game", `{"number":7,"stage":"married","has_eloped":true,"pages_turned":500}`)
  expect tab.texts(css(".story .eyebrow")) == ["Year 16"]
  tab.click("Back")
  expect tab.texts(css(".story .eyebrow")) == ["Year 15"]
}

test "a save that has turned past an unsettled anniversary reopens at that anniversary" {
  tab = open_wedding(bargain)
  saved = tab.stored(:local, "game") else panic("nothing was saved")
  expect saved.contains(`"pages_turned":0`)
  tab.store(:local, "game", saved.replace(`"pages_turned":0`, `"pages_turned":20`))
  tab.reload()
  expect year(tab) == "Year 13" and tab.is_visible("The bond stands at 65")
  expect tab.is_enabled("Send for the envoy") and tab.is_disabled("Turn the page")
  tab.click("Back")
  expect year(tab) == "Year 12"
}

// The version before the anniversaries saved this, after the bargain was signed in one exchange.
fn open_older_save(stage: Str, events_read: Int) -> BrowserTab {
  terms = `{"terms":["larkmoor","brume","brume","larkmoor","larkmoor","brume"]}`
  text = """
    \{"number":7,"stage":"{stage}","draft":{terms},"proposals":[{terms}],
    "has_eloped":false,"pages_turned":{events_read}}
    """
  open_saved_text(text)
}

test "an older save has let stand the anniversaries behind it, and no others" {
  tab = open_older_save("married", 8)
  expect year(tab) == "Year 16" and tab.is_visible("The bond stands at 63")
  turn_to(tab, 12, button: "Back")
  tab.reload()
  turn_to(tab, 13)
  expect tab.is_visible("You let things stand.")
  turn_to(tab, 26)
  expect tab.is_disabled("Turn the page") and tab.is_visible("11 exchanges left")
  skip_anniversaries(tab)
  expect_the_bargains_album(tab)
}

test "an older save reopens on the same event, on either side of an anniversary" {
  (events_read, expected) = each((6, 12), (7, 15), (12, 25), (13, 28), (18, 37))
  expect year(open_older_save("married", events_read)) == "Year {expected}"
}

test "an older save reopens at its album" {
  expect_the_bargains_album(open_older_save("album", each(0, 18)))
}
