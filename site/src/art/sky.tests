import test_tabs { BrowserTab, css }
import ../steps { draft, open_talks }

with test_tabs

fn place(tab: BrowserTab, selector: Str) -> Text { tab.attribute(css(selector), "style") else "" }

test "the picture follows the draft" {
  tab = open_talks()
  expect tab.count(css(".shaded")) == 0 and tab.count(css(".sail")) == 2
  expect tab.count(css(".chain.larkmoors")) == 1

  draft(tab, [:larkmoor, :brume, :vague, :brume, :brume, :larkmoor])
  expect place(tab, ".berth:has(.larkmoor)") == "translate: -236px 229px;"
  expect place(tab, ".berth:has(.brume)") == "translate: 236px 281px;"
  expect place(tab, ".emblem-rain") == "translate: 151px 108px;"
  expect tab.count(css(".wandering .crown")) == 1
  expect tab.count(css(".shaded")) == 1 and tab.count(css(".shaded .larkmoor")) == 1
  expect tab.count(css(".chain.larkmoors")) == 2
  expect tab.count(css(".sail")) == 1 and tab.count(css(".berth:has(.larkmoor) .sail")) == 1
}

test "each exchange brings the islands closer" {
  tab = open_talks()
  tab.click("Propose these terms")
  expect place(tab, ".berth:has(.brume)") == "translate: 231px 255px;"
}
