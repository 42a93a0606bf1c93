import json
import test_tabs { css, open_tab }
import ../rules/contract { Contract, Term }
import ../rules/game { Game }
import ../steps {
  bargain, draft, expect_deed, fudged, mended, not_done, offered, open_talks, open_wedding, propose,
  refused, send_for_envoy, sign, skip_anniversaries, struck,
}

with test_tabs

test "what's signed is her offer, whatever the draft says" {
  tab = open_talks()
  tab.click("We ride high")
  tab.click("Sign her offer")
  expect tab.texts(css(".caution"))
    == ["This is her offer, and not your draft. Your Queen will be displeased."]
  shown = tab.texts(css(".deed dd"))
  expect shown[0] == "The islands shall ride level, doorstep to doorstep, and rise and sink as one."
  tab.click("Sign and seal")
  expect tab.is_visible("With a Slight Bump")
  expect tab.texts(css(".deed dd")) == shown
}

test "the player can back out of signing, and of tearing the offer up" {
  tab = open_talks()
  tab.click("Sign her offer")
  tab.click("Marry with no contract")
  tab.click("Cancel")
  tab.click("Not yet")
  expect tab.count(css(".deed")) == 0 and tab.is_visible("12 exchanges left")
}

test "marrying with no contract leaves no deed, and every article open to two readings" {
  tab = open_talks()
  steps.elope(tab)
  expect tab.is_visible("With a Slight Bump") and tab.count(css(".deed")) == 0
  skip_anniversaries(tab)
  expect Set.of(tab.texts(css(".story:has(.readings) figcaption"))).size == 6
  expect tab.count(css("blockquote")) == 0
}

test "after twelve exchanges there is only her last offer to sign" {
  tab = open_talks()
  for exchange in 0..12 {
    draft(tab, refused(exchange))
    expect tab.is_visible("Last one! A no may cost you her present offer.") == (exchange == 11)
    tab.click("Propose these terms")
  }

  tab.click("We steer")
  expect tab.is_disabled("Propose these terms")
  expect tab.has_text(css(".speech"), "we have run out of sky")
  sign(tab)
  expect tab.is_visible("With a Slight Bump")
}

test "two tabs share one game, and it's signed only once" {
  first = open_talks()
  second = open_tab("/")
  second.click("Propose these terms")
  expect first.texts(css(".verdict")) == ["Refused"]
  first.click("Sign her offer")
  second.click("Sign her offer")
  second.click("Marry with no contract")
  first.click("Sign and seal")
  signed = first.texts(css(".deed dd"))
  second.click("Tear it up")
  expect not signed.has("(Left out.)") and second.texts(css(".deed dd")) == signed
}

test "an offer that another tab has replaced isn't signed until it has been opened again" {
  first = open_talks()
  propose(first, bargain)
  first.click("Sign her offer")
  propose(open_tab("/"), [Term.larkmoor; 6])
  first.click("Sign and seal")
  expect first.is_visible(not_done) and first.count(css("dialog")) == 0
  expect first.is_visible("10 exchanges left")
  expect offered(first)
    == ["We ride high", "Vague", "Our heirs", "They get sun", "We pay", "They steer"]

  sign(first)
  expect_deed(first, [:larkmoor, :vague, :larkmoor, :brume, :brume, :brume])
  skip_anniversaries(first)
  first.click("Her secrets")
  expect first.texts(css(".signings td:not(:has(.tag))")) == ["Wedding contract", "22"]
}

test "nor is a codicil that another tab has replaced" {
  first = open_wedding(fudged)
  send_for_envoy(first, 13)
  propose(first, mended)
  first.click("Sign her offer")
  second = open_tab("/")
  propose(second, struck)
  expect second.has_text(css(".answer h2"), "Exchange 3 · Accepted")
  first.click("Sign and seal")
  expect first.is_visible(not_done) and first.count(css("dialog")) == 0
  expect first.is_visible("Codicil of Year 13") and first.is_visible("9 exchanges left")
  expect first.texts(css(".choice .in-force"))
    == ["Vague", "Vague", "Joint heirs", "Vague", "Vague", "Vague"]
}

test "a tab that slept through an exchange doesn't sign an offer that it never showed" {
  tab = open_talks()
  tab.click("Sign her offer")
  var newer = Game(7)
  newer.redraft(Contract.all(:brume))
  newer.propose()
  tab.store(:local, "game", json.encode(newer), is_heard: false)
  tab.click("Sign and seal")
  expect tab.is_visible(not_done) and tab.is_visible("11 exchanges left")

  tab.click("Sign her offer")
  shown = tab.texts(css(".deed dd"))
  expect shown[0] == "Brume shall ride one hundred fathoms above Larkmoor, in every season."
  tab.click("Sign and seal")
  expect tab.is_visible("With a Slight Bump") and tab.texts(css(".deed dd")) == shown
}

test "on a small phone, the offer to be signed opens at its first article" {
  tab = open_talks()
  tab.resize(375, 553)
  tab.click("Sign her offer")
  expect tab.bounding_box(css(".deed div:first-child")).y >= 0.0
}

test "a second Enter doesn't sign, and Tab reaches the button that does" {
  tab = open_talks()
  tab.press_in("Sign her offer", "enter")
  tab.press("enter")
  expect tab.texts(css("dialog h2")) == ["Read it before you sign"]
  for key in ["tab", "tab", "tab", "enter"] { tab.press(key) }
  expect tab.is_visible("With a Slight Bump")
}
