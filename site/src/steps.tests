// Steps that the page tests share. Most of them play betrothal 7, in which the Queen's stakes are
// 4 5 2 6 3 1. The envoy's are 1 6 3 4 2 5, her allowance is 32, and she sticks at inheritance.
import test_tabs { BrowserTab, css, open_tab }
import ./rules/contract { Term, Topic }

pub fn open_talks(number: Int = 7) -> BrowserTab {
  tab = open_tab("/")
  tab.type("Betrothal no.", "{number}")
  tab.click("Receive the envoy")
  tab
}

pub fn draft(tab: BrowserTab, terms: [Term; 6]) {
  for i, topic in Topic.all {
    tab.click(css(".topic-{topic.name} .term-{terms[i].name} input"))
  }
}

pub fn propose(tab: BrowserTab, terms: [Term; 6]) {
  draft(tab, terms)
  tab.click("Propose these terms")
}

// The best plain bargain, which costs the envoy 28 and wins 52 of the Queen's favor.
pub const bargain: [Term; 6] = [:larkmoor, :brume, :brume, :larkmoor, :larkmoor, :brume]

pub fn open_wedding(terms: [Term; 6]) -> BrowserTab {
  tab = open_talks()
  propose(tab, terms)
  tab.click("Sign her offer")
  tab.click("Sign and seal")
  tab
}

pub fn elope(tab: BrowserTab) {
  for step in ["Sign her offer", "Marry with no contract", "Tear it up"] { tab.click(step) }
}

pub fn turn_pages(tab: BrowserTab, count: Int) {
  for _ in 0..count { tab.click("Turn the page") }
}

pub fn open_album(terms: [Term; 6]) -> BrowserTab {
  tab = open_wedding(terms)
  tab.click("Skip to the album")
  tab
}
