import test_tabs { BrowserTab, css }
import ../steps {
  bargain, draft, fudged, mended, open_talks, open_wedding, sign_at, skip_anniversaries, turn_pages,
}

with test_tabs

fn place(tab: BrowserTab, selector: Str) -> Text { tab.attribute(css(selector), "style") else "" }

test "the picture follows the draft" {
  tab = open_talks()
  expect tab.count(css(".shaded")) == 0 and tab.count(css(".sail")) == 2
  expect tab.count(css(".chain.larkmoors")) == 1

  draft(tab, [:larkmoor, :brume, :vague, :brume, :brume, :larkmoor])
  expect place(tab, ".berth:has(.larkmoor)") == "translate: -224px 229px;"
  expect place(tab, ".berth:has(.brume)") == "translate: 224px 281px;"
  expect place(tab, ".emblem-rain") == "translate: 139px 108px;"
  expect place(tab, ".placed:has(.sun)") == "translate: 330px 56px;"
  expect tab.count(css(".wandering .crown")) == 1
  expect tab.count(css(".shaded")) == 1 and tab.count(css(".shaded .larkmoor")) == 1
  expect tab.count(css(".chain.larkmoors")) == 2
  expect tab.count(css(".sail")) == 1 and tab.count(css(".berth:has(.larkmoor) .sail")) == 1
}

test "each exchange brings the islands closer" {
  tab = open_talks()
  tab.click("Propose these terms")
  expect place(tab, ".berth:has(.brume)") == "translate: 220px 255px;"
}

test "the picture shows each year's weather, and how the couple took it" {
  tab = open_wedding(bargain)
  turn_pages(tab, 1)
  expect tab.count(css(".snow")) > 0 and tab.count(css(".heart")) == 1
  turn_pages(tab, 3)
  expect tab.count(css(".snow")) == 0 and tab.count(css(".gust")) > 0
  expect tab.count(css(".heart")) == 0 and tab.count(css(".huff")) == 2
}

test "a vague clause is drawn as its quarrel was settled" {
  tab = open_wedding([:larkmoor, :brume, :brume, :vague, :larkmoor, :brume])
  turn_pages(tab, 4)
  expect tab.count(css(".shaded .brume")) == 1
  turn_pages(tab, 4)
  expect tab.count(css(".shaded .larkmoor")) == 1
}

test "only an anniversary has bunting" {
  tab = open_wedding(bargain)
  turn_pages(tab, 6)
  expect tab.count(css(".bunting")) == 0
  tab.click("Turn the page")
  expect tab.count(css(".bunting")) == 1 and tab.count(css(".shaded .brume")) == 1
}

test "each picture shows the terms of its own year" {
  tab = open_wedding(fudged)

  // Once Brume steers, Larkmoor has no sail.
  larkmoors_sail = ".berth:has(.larkmoor) .sail"
  sign_at(tab, 13, mended)
  expect tab.count(css(larkmoors_sail)) == 0
  skip_anniversaries(tab)
  sails = [1, 6, 7, 8, 14].map(
    place => tab.count(css(".photographs .paper:nth-child({place}) {larkmoors_sail}"))
  )
  expect sails == [1, 1, 0, 0, 0] and tab.count(css(".finale .sail")) == 1
}
