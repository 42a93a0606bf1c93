// Steps that the page tests share. They all play betrothal 7, in which the Queen's stakes are
// 4 5 2 6 3 1. The envoy's are 1 6 3 4 2 5, her allowance is 32, and she sticks at inheritance.
import test_tabs { BrowserTab, css, open_tab }
import ./rules/contract { Term, Topic }

pub fn open_talks() -> BrowserTab {
  tab = open_tab("/")
  tab.type("Betrothal no.", "7")
  tab.click("Receive the envoy")
  tab
}

pub fn draft(tab: BrowserTab, terms: [Term; 6]) {
  for i, topic in Topic.all {
    tab.click(css(".topic-{topic.name} .term-{terms[i].name} input"))
  }
}

pub fn propose(tab: BrowserTab, terms: [Term; 6]) {
  draft(tab, terms)
  tab.click("Propose these terms")
}
