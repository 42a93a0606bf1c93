import test_tabs { css }
import ../steps { bargain, open_wedding, turn_pages, year }

with test_tabs

test "a plain clause is quoted, and has no rival readings even in a quarrel" {
  tab = open_wedding(bargain)
  turn_pages(tab, 4)
  expect tab.texts(css(".story h2")) == ["The New Spires"]
  expect tab.texts(css("figcaption")) == ["Article IV, Shadow"]
  expect tab.texts(css("blockquote"))
    == ["Whenever one island must lie in the other’s shadow, it shall be Brume."]
  expect tab.count(css(".readings")) == 0
  expect tab.has_text(css(".outcome"), "The shade falls on Brume")
  expect tab.texts(css(".story footer > *"))
    == ["Quarrel −5", "The words are plain, and Brume resents them."]
}

test "a vague clause is quoted and a missing one isn't, and both are read two ways" {
  tab = open_wedding([:vague, :brume, :missing, :larkmoor, :larkmoor, :brume])
  turn_pages(tab, 1)
  expect tab.texts(css("blockquote"))
    == ["Each island shall keep such height as befits its dignity."]
  expect tab.texts(css(".readings p")) == [
    "Larkmoor’s reading Dignity comes with age, and ours is the older crown.",
    "Brume’s reading Dignity is a matter of bearing, and they have a pig in their coat of arms.",
  ]
  expect tab.texts(css(".stamp")) == ["Accommodation +3"]
  turn_pages(tab, 1)
  expect tab.count(css("blockquote")) == 0 and tab.count(css(".silence")) == 1
  expect tab.count(css(".readings p")) == 2
}

test "the pages turn back, and a reload keeps the page" {
  tab = open_wedding(bargain)
  expect tab.is_disabled("Back")
  turn_pages(tab, 3)
  tab.click("Back")
  tab.reload()
  expect tab.texts(css(".story header > *")) == ["Year 4", "Tansy Is Born"]
}

test "the chart draws the bond only as far as the story has got" {
  tab = open_wedding(bargain)
  expect tab.is_visible("The bond stands at 60")
  turn_pages(tab, 4)
  expect tab.is_visible("The bond stands at 61")

  // The years are 2, 4, 6 and 8, and the bonds 62, 64, 66 and 61.
  expect tab.attribute(css(".bond"), "points") == "0,40 26,38 52,36 78,34 104,39"
  expect tab.attribute(css(".chart .quarrel"), "cx") == "104"
}

test "turning back leaves the contract as it was signed" {
  tab = open_wedding(bargain)
  deed = tab.texts(css(".deed dd"))
  turn_pages(tab, 2)
  tab.click("Back")
  expect tab.texts(css("blockquote"))
    == ["Larkmoor shall ride one hundred fathoms above Brume, in every season."]
  tab.click("Back")
  expect tab.texts(css(".deed dd")) == deed
}

test "Back works in a save that has turned past the last page" {
  tab = open_wedding(bargain)
  tab.store(:local, "game", `{"number":7,"stage":"married","has_eloped":true,"pages_turned":500}`)
  expect tab.texts(css(".story .eyebrow")) == ["Year 16"]
  tab.click("Back")
  expect tab.texts(css(".story .eyebrow")) == ["Year 15"]
}

test "a save that has turned past an unsettled anniversary reopens at that anniversary" {
  tab = open_wedding(bargain)
  saved = tab.stored(:local, "game") else panic("nothing was saved")
  expect saved.contains(`"pages_turned":0`)
  tab.store(:local, "game", saved.replace(`"pages_turned":0`, `"pages_turned":20`))
  tab.reload()
  expect year(tab) == "Year 13" and tab.is_visible("The bond stands at 65")
  expect tab.is_enabled("Send for the envoy") and tab.is_disabled("Turn the page")
  tab.click("Back")
  expect year(tab) == "Year 12"
}
