// Marrying with no contract, and signing one later.
import random
import test_tabs { BrowserTab, css }
import ./rules/betrothal { Number }
import ./rules/contract { Contract, Term, Topic }
import ./rules/game { Game }
import ./rules/samples { propose_at_random, random_package, tells_of_a_contract }
import ./rules/wording { clause }
import ./steps {
  bargain, click_each, draft, drafted, elope, offered, open_saved, open_talks, propose,
  send_for_envoy, sign, sign_at, skip_anniversaries, to_sign, turn_to,
}

with test_tabs

test "marrying with no contract leaves no deed, and every article open to two readings" {
  tab = open_talks()
  elope(tab)
  expect tab.is_visible("With a Slight Bump") and tab.count(css(".deed")) == 0
  skip_anniversaries(tab)
  expect Set.of(tab.texts(css(".story:has(.readings) figcaption"))).size == 6
  expect tab.count(css("blockquote")) == 0
}

// Betrothal 7 goes this way whether its six articles were left out or never written.
fn expect_the_first_quarrel(tab: BrowserTab) {
  expect tab.texts(css(".story .eyebrow")) == ["Year 2"]
  expect tab.texts(css(".readings p")) == [
    "Larkmoor’s reading We were higher on the wedding morning, so higher we stay.",
    "Brume’s reading We were higher by the wedding night, and nobody objected.",
  ]
  expect tab.texts(css(".stamp")) == ["Quarrel −8"]
}

fn expect_the_undocking(tab: BrowserTab) {
  expect tab.texts(css(".finale header > *")) == ["After 16 years", "The Undocking"]
  expect tab.texts(css(".tally dd")) == ["0", "8", "0"]
}

test "an elopement has words of its own, from the wedding to the keepsakes" {
  tab = open_talks()
  elope(tab)
  expect tab.has_text(css(".page"), "There is no contract")
  expect not tab.has_text(css(".page"), "drawer") and tab.count(css(".deed")) == 0

  tab.click("Turn the page")
  expect_the_first_quarrel(tab)
  expect tab.texts(css(".story figure > *"))
    == ["Altitude", "Nothing was ever signed. The clerks consult the ceiling."]

  skip_anniversaries(tab)
  if each(false, true) { tab.reload() }
  expect_the_undocking(tab)
  expect tab.texts(css(".epitaph")) == [
    "The elopement left your Queen displeased. Each island says that you came from the other one.",
  ]
  expect tab.texts(css(".silence"))
    == ["Nothing was ever signed. The clerks consult the ceiling."; 8]
  tab.click("The confetti")
  expect tab.has_text(css(".confetti"), "There is no contract") and tab.count(css(".deed")) == 0
  tab.click("Her secrets")
  expect tab.texts(css(".priorities th"))
    == ["Article", "Larkmoor cared", "Brume cared", "Best plain bargain"]
}

test "a contract that leaves out all six articles is still told as a contract" {
  tab = open_talks()
  propose(tab, [Term.missing; 6])
  expect tab.texts(css(".verdict")) == ["Accepted gladly"]
  sign(tab)
  expect tab.has_text(css(".page"), "The contract goes in a drawer")
  expect tab.texts(css(".deed dd")) == ["(Left out.)"; 6]

  tab.click("Turn the page")
  expect_the_first_quarrel(tab)
  expect tab.texts(css(".story figure > *"))
    == ["Article I, Altitude", "The clerks search both sides of the parchment. It says nothing."]

  skip_anniversaries(tab)
  if each(false, true) { tab.reload() }
  expect_the_undocking(tab)
  expect tab.has_text(css(".epitaph"), "The contract left your Queen displeased.")
  tab.click("The contract")
  expect tab.texts(css(".deed dd")) == ["(Left out.)"; 6]
  tab.click("Her secrets")
  expect tab.texts(css(".priorities th"))[4..] == ["Your contract", "Cost to her"]
}

// The talks show terms that nobody has signed, in the draft's clauses and on its buttons, and
// the envoy says "I shall". All their other words count, as do any about a codicil or what's in
// force.
fn expect_talks_to_tell_of_a_contract(tab: BrowserTab, is_signed: Bool) {
  var rest = tab.screen().replace("Left out", "").replace("I shall", "")
  for term in Term.all {
    for words in Topic.all.filter_map(topic => clause(Contract.all(term), topic)) {
      rest = rest.replace(words, "")
    }
  }

  expect (tells_of_a_contract(rest) or rest.contains("in force") or rest.contains("odicil"))
    == is_signed
}

test "every screen from the wedding on tells of a contract exactly when one was signed" {
  set_time_limit(120s)

  // In no. 14, an elopement leaves the Queen content.
  number: Number = each(1, 14, 2026)
  is_signed = each(false, true)
  var played = Game(number), rng = random.new(number)
  proposals = rng.below(13)
  propose_at_random(edit played, edit rng, proposals)
  tab = open_saved(played)
  if is_signed { sign(tab) } else { elope(tab) }

  while tab.count(css(".finale")) == 0 {
    expect tells_of_a_contract(tab.screen()) == is_signed
    if tab.is_enabled(css("#turn")) {
      tab.click(css("#turn"))
      continue
    }

    tab.click("Send for the envoy")
    expect_talks_to_tell_of_a_contract(tab, is_signed)
    for terms in [random_package(edit rng).terms, [Term.missing; 6]] {
      draft(tab, terms)
      if tab.is_enabled("Propose these terms") { tab.click("Propose these terms") }
      expect_talks_to_tell_of_a_contract(tab, is_signed)
    }

    tab.click("Let things stand")
  }

  tab.reload()
  keepsakes = tab.texts(css("[role=tab]"))
  expect keepsakes.size == 3
  for keepsake in keepsakes {
    tab.click(keepsake)
    expect tells_of_a_contract(tab.screen()) == is_signed
    for part in [".finale", "[role=tabpanel]"] {
      expect tells_of_a_contract(tab.texts(css(part))[0]) == is_signed
    }
  }
}

test "after an elopement, she brings a copy of the offer that was torn up" {
  tab = open_talks()
  elope(tab)
  turn_to(tab, 13)
  expect tab.is_visible("The bond stands at 12") and tab.is_visible("12 exchanges left")
  tab.click("Send for the envoy")
  expect tab.has_text(css(".speech"), "I have brought a copy") and drafted(tab) == ["Left out"; 6]
  expect offered(tab)
    == ["Level", "Mostly theirs", "Their heirs", "Swap at noon", "Split the bill", "They steer"]
  for step in to_sign + ["New betrothal"] {
    expect not tab.screen().lower_ascii().contains("codicil")
    tab.click(step)
  }

  expect tab.is_visible("Its talks, its contract and its album will be lost.")
}

test "a first contract after an elopement is no codicil, and is kept with the confetti" {
  set_time_limit(120s)
  tab = open_talks()
  elope(tab)
  sign_at(tab, 13, bargain)
  turn_to(tab, 15)
  expect tab.texts(css(".story figure > *")) == [
    "Article III, Inheritance",
    "Every child of this line shall be heir to Brume first, and be raised there.",
  ]
  turn_to(tab, 26)
  expect tab.is_visible("The bond stands at 5")
  click_each(tab, ["Let things stand", "Turn the page", "Open the album"])

  expect tab.texts(css(".finale header > *")) == ["After 28 years", "The Undocking"]
  expect tab.has_text(css(".epitaph"), "The elopement and the contract left your Queen content.")
  expect not tab.screen().contains("You found the best bargain")
  expect tab.texts(css(".silence"))
    == ["Nothing was ever signed. The clerks consult the ceiling."; 6]
  for keepsake in ["The album", "Her secrets", "The contract"] {
    tab.click(keepsake)
    expect not tab.screen().lower_ascii().contains("codicil")
  }

  expect tab.texts(css(".confetti"))[0].starts_with("Pressed between these pages")
  expect tab.texts(css(".contract h2")) == ["The Contract of Year 13"]
  expect tab.count(css(".deed dd")) == 6
}

test "a generous first contract saves an elopement, and displeases the Queen" {
  tab = open_talks()
  elope(tab)
  sign_at(tab, 13, [:even, :even, :even, :even, :even, :brume])
  skip_anniversaries(tab)
  expect tab.is_visible("After 40 years") and tab.texts(css(".tally dd"))[2] == "46"
  expect tab.has_text(css(".epitaph"), "your Queen displeased")
}

test "after an elopement, the first signing is a contract and the second is a codicil" {
  set_time_limit(120s)
  tab = open_talks()
  elope(tab)
  turn_to(tab, 13)
  expect tab.has_text(css(".anniversary"), "There is still no contract.")
  tab.click("Send for the envoy")
  expect tab.texts(css(".parchment h2")) == ["Articles of Year 13"]
  propose(tab, [:even, :even, :even, :even, :even, :brume])
  sign(tab)
  expect tab.texts(css(".decision"))
    == ["You signed a first contract, 13 years late. A drawer is found for it."]

  send_for_envoy(tab, 26)
  expect tab.texts(css(".parchment h2")) == ["Codicil of Year 26"]
  propose(tab, bargain)
  sign(tab)
  tab.click("Skip to the album")
  expect tab.texts(css(".tally dd"))[2] == "27"

  tab.click("The contract")
  expect tab.count(css(".keepsakes > *")) == 3 and tab.count(css(".confetti:first-child")) == 1
  expect tab.texts(css(".contract h2")) == ["The Contract of Year 13", "The Codicil of Year 26"]
  expect tab.texts(css(".contract:last-child dt"))
    == ["I. Altitude", "II. Rain", "III. Inheritance", "IV. Shadow", "V. Moorings"]
  tab.click("Her secrets")
  expect tab.texts(css(".signings td:not(:has(.tag))"))
    == ["Contract of year 13", "32", "Codicil of year 26", "28"]
}
