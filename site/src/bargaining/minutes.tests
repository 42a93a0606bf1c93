import test_tabs { css }
import ../rules/contract { Term }
import ../steps { open_talks, propose }

with test_tabs

test "a deal that was passed over can be fetched from the minutes, and she takes it again" {
  tab = open_talks()
  propose(tab, [:larkmoor, :brume, :brume, :even, :larkmoor, :brume])
  propose(tab, [Term.larkmoor; 6])
  tab.click("Copy to draft: Your proposal 1")
  tab.click("Propose these terms")
  tab.click("Copy to draft: Her counteroffer 2")
  tab.click("Propose these terms")
  expect tab.texts(css(".count")) == ["4", "3", "2", "1"]
  expect tab.texts(css(".verdict"))
    == ["Accepted gladly", "Accepted gladly", "Refused outright", "Accepted gladly"]
}

test "a refusal is recorded with both packages" {
  tab = open_talks()
  tab.click("Propose these terms")
  expect tab.count(css(".package:first-of-type .term-even")) == 6
  expect tab.count(css(".package:last-of-type .term-brume")) == 2
  tip = tab.attribute("Copy to draft: Her counteroffer 1", "data-tip") else ""
  expect tip.contains("Altitude: Level. Rain: Mostly theirs. Inheritance: Joint heirs.")
}
