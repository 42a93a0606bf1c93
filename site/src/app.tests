import random
import test_tabs { BrowserTab, css, open_tab, wait }
import ./rules/betrothal { Number }
import ./rules/contract { Contract, Term, Topic }
import ./rules/game { Game }
import ./rules/samples { propose_at_random, random_package, tells_of_a_contract }
import ./rules/wording { clause }
import ./steps {
  bargain, click_each, draft, elope, leave_betrothal, mended, negotiate_again, open_album,
  open_saved, open_talks, open_wedding, propose, sign, skip_anniversaries, to_elope, to_sign,
  to_skip_anniversaries, tour, turn_to,
}

with test_tabs

test "the chosen betrothal begins, and outlasts a reload" {
  tab = open_talks(7)
  tab.reload()
  expect tab.is_visible("Betrothal no. 7")
}

test "a betrothal needs a number from 1 to 9999" {
  tab = open_tab("/")
  expect not tab.is_disabled("Receive the envoy")
  tab.type("Betrothal no.", each("", "0", "10000", "seven"))
  expect tab.is_disabled("Receive the envoy")
}

test "a game in progress is left only if the player confirms it" {
  tab = open_talks()
  tab.click("Propose these terms")
  tab.click("New betrothal")
  tab.click("Cancel")
  expect tab.count(css(".verdict")) == 1
  leave_betrothal(tab)
  tab.click("Receive the envoy")
  expect tab.is_visible("12 exchanges left")
}

test "a finished betrothal can be negotiated again from the start" {
  tab = open_album(bargain)
  tab.click("Negotiate again")
  tab.click("Cancel")
  expect tab.is_visible("A Weathered Peace")
  negotiate_again(tab)
  expect tab.is_visible("Betrothal no. 7") and tab.is_visible("12 exchanges left")
}

test "each question says what will be lost, and a no changes nothing" {
  set_time_limit(120s)
  to_album = to_sign + to_skip_anniversaries
  (steps, button, question, loss): (List<Text>, Text, Text, Text) = each(
    (to_album, "Negotiate again", "Turn back the years?", "This album will be lost."),
    (
      to_album,
      "New betrothal",
      "Leave this betrothal?",
      "Its talks, its contract and its album will be lost.",
    ),
    (
      to_sign,
      "Skip to the album",
      "Skip to the album?",
      "Things will stand as they are, and your chance to bargain at any anniversary that’s left will be lost.",
    ),
    ([], "New betrothal", "Leave this betrothal?", "Its talks and its album will be lost."),
    (to_elope, "New betrothal", "Leave this betrothal?", "Its talks and its album will be lost."),
    (
      ["Sign her offer"],
      "Marry with no contract",
      "Tear up her offer?",
      "All six articles will be left out, and open to any reading.",
    ),
  )
  tab = open_talks()
  tab.click("Propose these terms")
  tab.click("We steer")
  click_each(tab, steps)
  (saved, shown) = (tab.stored(:local, "game"), tab.screen())
  tab.click(button)
  expect tab.is_visible(question) and tab.is_visible(loss)
  if each(true, false) { tab.click("Cancel") } else { tab.press("escape") }
  expect tab.stored(:local, "game") == saved and tab.screen() == shown
}

test "a save that can't be read leads to the title screen" {
  tab = open_talks()
  tab.store(:local, "game", each("nonsense", `{"number":0,"stage":"talks"}`))
  tab.reload()
  expect tab.is_visible("Receive the envoy")
}

// The album's tests check that what the dots say is also written out.
test "the keyboard can reach every tooltip but those on the chart's dots" {
  tab = open_tab("/")
  for step in tour {
    tab.click(step)
    expect tab.count(css("[data-tip]:not(button)")) == tab.count(css(".chart circle[data-tip]"))
  }
}

test "clicking at random breaks nothing" {
  set_time_limit(480s)
  open_talks().run_random_steps(150)
}

test "nor does clicking at random from an anniversary" {
  set_time_limit(480s)
  tab = open_wedding(bargain)
  turn_to(tab, 13)
  tab.click("Send for the envoy")
  propose(tab, mended)
  tab.run_random_steps(80)
}

test "a yes still counts if Play has only turned pages since the question" {
  tab = open_wedding(bargain)
  click_each(tab, ["Play", "New betrothal"])
  wait(each(15s, 5m))
  expect not tab.is_visible("With a Slight Bump")
  tab.click("Leave it")
  expect tab.is_visible("Receive the envoy")
}

test "a save that fails isn't mistaken for another tab's move" {
  tab = open_talks()
  tab.set_storage_full(true)
  click_each(tab, ["Propose these terms", "We steer", "Propose these terms"])
  tab.set_storage_full(false)
  click_each(tab, ["Mostly ours", "Propose these terms"])
  tab.reload()
  expect tab.count(css(".verdict")) == 3
}

// Betrothal 7 goes this way whether its six articles were left out or never written.
fn expect_the_first_quarrel(tab: BrowserTab) {
  expect tab.texts(css(".story .eyebrow")) == ["Year 2"]
  expect tab.texts(css(".readings p")) == [
    "Larkmoor’s reading We were higher on the wedding morning, so higher we stay.",
    "Brume’s reading We were higher by the wedding night, and nobody objected.",
  ]
  expect tab.texts(css(".stamp")) == ["Quarrel −8"]
}

fn expect_the_undocking(tab: BrowserTab) {
  expect tab.texts(css(".finale header > *")) == ["After 16 years", "The Undocking"]
  expect tab.texts(css(".tally dd")) == ["0", "8", "0"]
}

test "an elopement has words of its own, from the wedding to the keepsakes" {
  tab = open_talks()
  elope(tab)
  expect tab.has_text(css(".page"), "There is no contract")
  expect not tab.has_text(css(".page"), "drawer") and tab.count(css(".deed")) == 0

  tab.click("Turn the page")
  expect_the_first_quarrel(tab)
  expect tab.texts(css(".story figure > *"))
    == ["Altitude", "Nothing was ever signed. The clerks consult the ceiling."]

  skip_anniversaries(tab)
  if each(false, true) { tab.reload() }
  expect_the_undocking(tab)
  expect tab.texts(css(".epitaph")) == [
    "The elopement left your Queen displeased. Each island says that you came from the other one.",
  ]
  expect tab.texts(css(".silence"))
    == ["Nothing was ever signed. The clerks consult the ceiling."; 8]
  tab.click("The confetti")
  expect tab.has_text(css(".confetti"), "There is no contract") and tab.count(css(".deed")) == 0
  tab.click("Her secrets")
  expect tab.texts(css(".priorities th"))
    == ["Article", "Larkmoor cared", "Brume cared", "Best plain bargain"]
}

test "a contract that leaves out all six articles is still told as a contract" {
  tab = open_talks()
  propose(tab, [Term.missing; 6])
  expect tab.texts(css(".verdict")) == ["Accepted gladly"]
  sign(tab)
  expect tab.has_text(css(".page"), "The contract goes in a drawer")
  expect tab.texts(css(".deed dd")) == ["(Left out.)"; 6]

  tab.click("Turn the page")
  expect_the_first_quarrel(tab)
  expect tab.texts(css(".story figure > *"))
    == ["Article I, Altitude", "The clerks search both sides of the parchment. It says nothing."]

  skip_anniversaries(tab)
  if each(false, true) { tab.reload() }
  expect_the_undocking(tab)
  expect tab.has_text(css(".epitaph"), "The contract left your Queen displeased.")
  tab.click("The contract")
  expect tab.texts(css(".deed dd")) == ["(Left out.)"; 6]
  tab.click("Her secrets")
  expect tab.texts(css(".priorities th"))[4..] == ["Your contract", "Cost to her"]
}

// The talks show terms that nobody has signed, in the draft's clauses and on its buttons, and
// the envoy says "I shall". All their other words count, as do any about a codicil or what's in
// force.
fn expect_talks_to_tell_of_a_contract(tab: BrowserTab, is_signed: Bool) {
  var rest = tab.screen().replace("Left out", "").replace("I shall", "")
  for term in Term.all {
    for words in Topic.all.filter_map(topic => clause(Contract.all(term), topic)) {
      rest = rest.replace(words, "")
    }
  }

  expect (tells_of_a_contract(rest) or rest.contains("in force") or rest.contains("odicil"))
    == is_signed
}

test "every screen from the wedding on tells of a contract exactly when one was signed" {
  set_time_limit(120s)

  // In no. 14, an elopement leaves the Queen content.
  number: Number = each(1, 14, 2026)
  is_signed = each(false, true)
  var played = Game(number), rng = random.new(number)
  proposals = rng.below(13)
  propose_at_random(edit played, edit rng, proposals)
  tab = open_saved(played)
  if is_signed { sign(tab) } else { elope(tab) }

  while tab.count(css(".finale")) == 0 {
    expect tells_of_a_contract(tab.screen()) == is_signed
    if tab.is_enabled(css("#turn")) {
      tab.click(css("#turn"))
      continue
    }

    tab.click("Send for the envoy")
    expect_talks_to_tell_of_a_contract(tab, is_signed)
    for terms in [random_package(edit rng).terms, [Term.missing; 6]] {
      draft(tab, terms)
      if tab.is_enabled("Propose these terms") { tab.click("Propose these terms") }
      expect_talks_to_tell_of_a_contract(tab, is_signed)
    }

    tab.click("Let things stand")
  }

  tab.reload()
  keepsakes = tab.texts(css("[role=tab]"))
  expect keepsakes.size == 3
  for keepsake in keepsakes {
    tab.click(keepsake)
    expect tells_of_a_contract(tab.screen()) == is_signed
    for part in [".finale", "[role=tabpanel]"] {
      expect tells_of_a_contract(tab.texts(css(part))[0]) == is_signed
    }
  }
}
