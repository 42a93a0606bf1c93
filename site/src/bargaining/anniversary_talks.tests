// The talks as they resume at an anniversary.
import test_tabs { css, wait }
import ../rules/contract { Term }
import ../steps {
  bargain, click_each, copy_from_minutes, draft, drafted, elope, expect_the_bargains_album, fudged,
  mended, offered, open_talks, open_wedding, propose, send_for_envoy, sign, skip_anniversaries,
  turn_to, waste_exchanges, year,
}

with test_tabs

const bargain_gists: List<Text> = [
  "We ride high", "Mostly theirs", "Their heirs", "We get sun", "They pay", "They steer",
]

test "the contract in force can't be signed again, and letting it stand changes nothing" {
  tab = open_wedding(bargain)
  for anniversary in [13, 26] {
    send_for_envoy(tab, anniversary)
    expect tab.is_visible("Codicil of Year {anniversary}")
    expect tab.is_visible("Her offer is the contract in force, and leaves your Queen delighted.")
    expect tab.has_text(css(".speech"), "the contract that you already have")
    expect tab.is_visible("These terms are already in force.")
    expect tab.is_disabled("Sign her offer") and tab.is_disabled("Propose these terms")
    tab.click("Let things stand")
  }

  tab.click("Skip to the album")
  expect_the_bargains_album(tab)
}

test "each favor and mood is for the whole marriage, and signing doesn't move the bond" {
  tab = open_wedding(fudged)
  turn_to(tab, 13)
  expect tab.is_visible("The bond stands at 66")
  tab.click("Send for the envoy")

  // These terms alone would leave her only content.
  draft(tab, mended)
  expect tab.is_visible("Favor 54. She is content at 44, and delighted at 52.")
  expect tab.texts(css(".favor b")) == ["delighted"]
  tab.click("Propose these terms")
  expect tab.has_text(css(".answer h2"), "Exchange 2 · Accepted")
  expect tab.is_visible("Her offer leaves your Queen delighted.")
  tab.click("Sign her offer")
  expect tab.texts(css(".caution")) == [
    "The codicil changes: Altitude, Rain, Shadow, Helm. If it lasts, your Queen will be delighted.",
  ]
  expect tab.texts(css("dialog button")) == ["Not yet", "Sign and seal"]
  tab.click("Sign and seal")
  expect tab.is_visible("You signed a codicil, which changed 4 articles.")
  expect tab.is_visible("The bond stands at 66")
}

test "refusals, spent exchanges and a counteroffer all carry on" {
  set_time_limit(120s)
  tab = open_talks()
  for terms in [[Term.even; 6], bargain] { propose(tab, terms) }
  sign(tab)
  send_for_envoy(tab, 13)
  draft(tab, [Term.even; 6])
  expect tab.is_disabled("Propose these terms") and tab.is_visible("She has refused these terms.")

  propose(tab, [:larkmoor, :even, :vague, :larkmoor, :even, :brume])
  countered: List<Text> = [
    "We ride high", "Mostly theirs", "Vague", "They get sun", "Split the bill", "They steer",
  ]
  expect tab.texts(css(".answer h2")) == ["Exchange 3 · Refused"] and offered(tab) == countered
  expect tab.has_text(css(".speech"), "Vague words on inheritance")
  expect tab.texts(css(".count")) == ["3", "2", "1"]
  shown = tab.screen()
  tab.reload()
  expect tab.screen() == shown and offered(tab) == countered

  tab.click("Let things stand")
  turn_to(tab, 16)
  expect tab.has_text(css("blockquote"), "shadow, it shall be Brume.")
  expect tab.texts(css(".stamp")) == ["Quarrel −4"]
  send_for_envoy(tab, 26)
  expect tab.is_visible("9 exchanges left") and tab.has_text(css(".speech"), "still stands")
  expect drafted(tab) == bargain_gists and tab.texts(css(".choice .in-force")) == bargain_gists
  expect offered(tab) == countered
  sign(tab)
  expect tab.texts(css(".ledger .gist")) == countered
  expect tab.texts(css(".ledger small")) == ["was Their heirs", "was We get sun", "was They pay"]
}

test "with no exchanges left and her offer in force, nothing can be proposed or signed" {
  set_time_limit(120s)
  tab = open_talks()
  waste_exchanges(tab, 11)
  propose(tab, bargain)
  sign(tab)
  tab.click("Play")
  wait(24h)
  expect year(tab) == "Year 13"
  expect tab.is_visible("No exchanges are left, and her offer is already in force.")
  if each(false, true) {
    click_each(tab, ["Send for the envoy", "We steer"])
    expect tab.is_disabled("Sign her offer") and tab.is_disabled("Propose these terms")
    expect tab.is_visible("Time is up. Things will have to stand.")
    tab.click("Let things stand")
  }

  skip_anniversaries(tab)
  expect_the_bargains_album(tab)
}

test "with no exchanges left, an offer that isn't in force can still be signed" {
  tab = open_talks()
  waste_exchanges(tab, 12)
  elope(tab)
  turn_to(tab, 13)
  expect tab.is_visible("No exchanges are left, but her offer can still be signed.")
  tab.click("Send for the envoy")
  expect tab.is_visible("Time is up. Sign her offer, or let things stand.")
  sign(tab)
  expect tab.has_text(css(".decision"), "You signed a first contract")
}

test "at an anniversary's talks, the parchment has the ledger so far, whatever is drafted" {
  tab = open_talks()
  propose(tab, bargain)
  expect tab.count(css(".figure")) == 0
  sign(tab)
  send_for_envoy(tab, 13)
  propose(tab, mended)
  expect tab.texts(css(".figure b")) == ["+2", "+2", "+2", "−5", "+2", "+2"]
  tab.click("Let things stand")
  send_for_envoy(tab, 26)
  expect tab.texts(css(".figure b")) == ["+4", "−2", "+4", "−9", "+4", "+4"]
  expect tab.texts(css(".topic-shadow .figure")) == ["Ledger −9"]
}

test "after an elopement and a late contract too, the parchment's figures are the ledger's" {
  tab = open_talks(14)
  elope(tab)
  for anniversary in [13, 26] {
    turn_to(tab, anniversary)
    figures = tab.texts(css(".ledger b"))
    tab.click("Send for the envoy")
    expect figures.size == 6 and tab.texts(css(".figure b")) == figures
    if anniversary == 13 { sign(tab) }
  }
}

test "a codicil of one article is told as that, and costs the credit for the best bargain" {
  set_time_limit(120s)
  tab = open_wedding(bargain)
  turn_to(tab, 13)
  expect tab.texts(css(".anniversary h2")) == ["The Lace Anniversary"]
  expect tab.has_text(css(".anniversary"), "The contract is fetched from its drawer.")
  click_each(tab, ["Send for the envoy", "Split the bill"])
  expect tab.texts(css(".favor p")) == ["Over the whole marriage, your Queen would be content"]
  expect tab.has_text(css(".favor small"), "Favor 48.")
  tab.click("Propose these terms")
  sign(tab)
  expect tab.texts(css(".decision")) == ["You signed a codicil, which changed 1 article."]

  turn_to(tab, 26)
  expect tab.texts(css(".anniversary h2")) == ["A Late Silver Anniversary"]
  click_each(tab, ["Let things stand", "Skip to the album"])
  expect tab.texts(css(".tally dd")) == ["13", "5", "64"]
  expect not tab.screen().contains("You found the best bargain")
}

test "her greeting says so if the twelve exchanges are spent" {
  tab = open_talks()
  waste_exchanges(tab, 12)
  elope(tab)
  send_for_envoy(tab, 13)
  expect tab.texts(css(".speech"))[0]
    .ends_with("Happily, I have brought a copy. But our twelve exchanges are spent.”")
}

test "a counteroffer from before the wedding has to be proposed before it can be signed" {
  tab = open_talks()
  for terms in [[Term.even; 6], bargain] { propose(tab, terms) }
  sign(tab)
  send_for_envoy(tab, 13)
  copy_from_minutes(tab, "Her counteroffer 1")
  expect drafted(tab)
    == ["Level", "Mostly theirs", "Joint heirs", "Swap at noon", "Split the bill", "They steer"]
  expect tab.is_disabled("Sign her offer") and tab.is_visible("10 exchanges left")

  tab.click("Propose these terms")
  expect tab.texts(css(".answer h2")) == ["Exchange 3 · Accepted gladly"]
  expect tab.is_enabled("Sign her offer") and tab.texts(css(".choice .in-force")) == bargain_gists
}
