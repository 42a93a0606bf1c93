import test_tabs { css }
import ../rules/contract { Term }
import ../steps { bargain, open_talks, propose }

with test_tabs

test "she refuses halves, names the sorest clause and amends the draft" {
  tab = open_talks()

  // Halves cost her 42. She wants 21 for now, and takes back 12 on the rain and 10 on the helm.
  tab.click("Propose these terms")
  expect tab.texts(css(".answer h2 b")) == ["Refused"]
  expect tab.has_text(css(".speech"), "What you ask on the rain pains me most.")
  expect tab.texts(css(".amendments .tag")) == ["Rain: Mostly theirs", "Helm: They steer"]
  expect tab.is_visible("Her offer leaves your Queen displeased.")
}

test "a proposal that she accepts becomes her offer" {
  tab = open_talks()
  propose(tab, [:larkmoor, :brume, :brume, :larkmoor, :larkmoor, :brume])
  expect tab.texts(css(".answer h2 b")) == ["Accepted, just"]
  expect tab.count(css(".amendments .tag")) == 0
  expect tab.is_visible("Her offer leaves your Queen delighted.")
  expect tab.is_visible("This is her offer. You can sign it.")
  tab.click("They get sun")
  expect tab.is_visible("Her offer leaves your Queen delighted.")
}

test "she suggests vague words, but not at her sticking point" {
  tab = open_talks()
  tab.click("Propose these terms")
  propose(tab, [:even, :larkmoor, :vague, :even, :even, :even])
  expect tab.texts(css(".answer h2 b")) == ["Refused outright"]
  expect tab.has_text(css(".speech"), "Vague words on inheritance are as bad to me as giving in.")
  expect tab.has_text(css(".speech"), "Need we be so very precise about the rain?")
  expect tab.is_visible("Rain: Vague")
}

test "her offer can be copied to the draft" {
  tab = open_talks()
  tab.click("Copy to draft")
  expect tab.is_checked("Their heirs her offer") and tab.is_checked("Level her offer")
  expect tab.is_disabled("Propose these terms")
}

test "her face falls as the packages cost her more" {
  tab = open_talks()

  // These cost her 0, 28, 34, 42 and 84, and her allowance is 32.
  packages: List<[Term; 6]> = [
    [Term.brume; 6],
    bargain,
    [:even, :even, :even, :brume, :even, :even],
    [Term.even; 6],
    [Term.larkmoor; 6],
  ]
  for i, smile in [12, 2, -2, -4, -10] {
    propose(tab, packages[i])
    expect (tab.attribute(css(".mouth"), "d") else "").ends_with("q8 {smile} 16 0")
  }
}
