import test_tabs { css }
import ../steps { bargain, open_wedding, turn_pages }

with test_tabs

test "the pages turn back, and a reload keeps the page" {
  tab = open_wedding(bargain)
  expect tab.is_disabled("Back")
  turn_pages(tab, 3)
  tab.click("Back")
  tab.reload()
  expect tab.texts(css(".story header > *")) == ["Year 4", "Tansy Is Born"]
}

test "the chart draws the bond only as far as the story has got" {
  tab = open_wedding(bargain)
  expect tab.is_visible("The bond stands at 60")
  turn_pages(tab, 4)
  expect tab.is_visible("The bond stands at 61")

  // The years are 2, 4, 6 and 8, and the bonds 62, 64, 66 and 61.
  expect tab.attribute(css(".bond"), "points") == "0,40 26,38 52,36 78,34 104,39"
  expect tab.attribute(css(".chart .quarrel"), "cx") == "104"
}

test "turning back leaves the contract as it was signed" {
  tab = open_wedding(bargain)
  deed = tab.texts(css(".deed dd"))
  turn_pages(tab, 2)
  tab.click("Back")
  expect tab.texts(css("blockquote"))
    == ["Larkmoor shall ride one hundred fathoms above Brume, in every season."]
  tab.click("Back")
  expect tab.texts(css(".deed dd")) == deed
}
