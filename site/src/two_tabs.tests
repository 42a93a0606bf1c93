// Tabs share one saved game, so a move may be made on a game that has since moved on.
import json
import test_tabs { BrowserTab, css, open_tab }
import ./rules/contract { Contract, Term, Topic }
import ./rules/game { Game }
import ./rules/moves { Move }
import ./rules/wording { clause }
import ./steps {
  bargain, begin, click_each, expect_deed, fudged, game_after, leave_betrothal, marked, mended,
  negotiate_again, not_done, offered, open_album, open_saved, open_talks, open_wedding, propose,
  send_for_envoy, sign, skip_anniversaries, struck, to_elope, to_leave, to_negotiate_again, to_sign,
  to_skip_anniversaries, toggle_mark, turn_to,
}

with test_tabs

test "two tabs share one game, and it's signed only once" {
  first = open_talks()
  second = open_tab("/")
  second.click("Propose these terms")
  expect first.texts(css(".verdict")) == ["Refused"]
  first.click("Sign her offer")
  second.click("Sign her offer")
  second.click("Marry with no contract")
  first.click("Sign and seal")
  signed = first.texts(css(".deed dd"))
  second.click("Tear it up")
  expect not signed.has("(Left out.)") and second.texts(css(".deed dd")) == signed
}

test "an offer that another tab has replaced isn't signed until it has been opened again" {
  first = open_talks()
  propose(first, bargain)
  first.click("Sign her offer")
  propose(open_tab("/"), [Term.larkmoor; 6])
  first.click("Sign and seal")
  expect first.is_visible(not_done) and first.count(css("dialog")) == 0
  expect first.is_visible("10 exchanges left")
  expect offered(first)
    == ["We ride high", "Vague", "Our heirs", "They get sun", "We pay", "They steer"]

  sign(first)
  expect_deed(first, [:larkmoor, :vague, :larkmoor, :brume, :brume, :brume])
  skip_anniversaries(first)
  first.click("Her secrets")
  expect first.texts(css(".signings td:not(:has(.tag))")) == ["Wedding contract", "22"]
}

test "a codicil that another tab has replaced isn't signed" {
  first = open_wedding(fudged)
  send_for_envoy(first, 13)
  propose(first, mended)
  first.click("Sign her offer")
  second = open_tab("/")
  propose(second, struck)
  expect second.has_text(css(".answer h2"), "Exchange 3 · Accepted")
  first.click("Sign and seal")
  expect first.is_visible(not_done) and first.count(css("dialog")) == 0
  expect first.is_visible("Codicil of Year 13") and first.is_visible("9 exchanges left")
  expect first.texts(css(".choice .in-force"))
    == ["Vague", "Vague", "Joint heirs", "Vague", "Vague", "Vague"]
}

test "a question left open in one tab can't undo a betrothal that another has begun since" {
  (asking, yes): (List<Text>, Text) = each(
    (["New betrothal"], "Leave it"),
    (["Sign her offer", "Marry with no contract"], "Tear it up"),
    (to_sign + to_skip_anniversaries + ["Negotiate again"], "Turn back"),
  )
  first = open_talks()
  click_each(first, asking)
  second = open_tab("/")
  leave_betrothal(second)
  begin(second, 2026)
  second.click("Propose these terms")
  first.click(yes)
  expect second.is_visible("Betrothal no. 2026") and second.count(css(".verdict")) == 1
}

test "turning back the years in two tabs starts the talks only once" {
  first = open_album(bargain)
  first.click("Negotiate again")
  second = open_tab("/")
  negotiate_again(second)
  second.click("Propose these terms")
  first.click("Turn back")
  expect second.count(css(".verdict")) == 1
}

test "a question left open can't undo a second try at the same betrothal" {
  (asking, yes, meanwhile): (List<Text>, Text, List<Text>) = each(
    (["New betrothal"], "Leave it", []),
    (["Sign her offer", "Marry with no contract"], "Tear it up", []),
    (
      to_sign + to_skip_anniversaries + ["Negotiate again"],
      "Turn back",
      to_sign + to_skip_anniversaries,
    ),
  )
  first = open_talks()
  click_each(first, asking)
  second = open_tab("/")
  leave_betrothal(second)
  begin(second, 7)
  second.click("Propose these terms")
  click_each(second, meanwhile)
  second_try = second.stored(:local, "game")
  first.click(yes)
  expect second.stored(:local, "game") == second_try
  expect first.is_visible(not_done)
}

// A frozen tab misses what the others do meanwhile. A test can't freeze one, so this takes their
// change back, and makes it again unheard.
fn while_frozen(tab: BrowserTab, meanwhile: fn()) {
  before = tab.stored(:local, "game")
  meanwhile()
  after = tab.stored(:local, "game")
  tab.store(:local, "game", before)
  tab.store(:local, "game", after, is_heard: false)
}

test "a frozen tab's proposal is refused, and costs no exchange" {
  first = open_talks()
  second = open_tab("/")
  while_frozen(first, () => second.click(css(".choice span", text: "They steer")))
  expect first.is_checked("Take turns")

  first.click("Propose these terms")
  expect first.is_visible(not_done)
  for tab in [first, second] {
    tab.reload()
    expect tab.count(css(".minutes li")) == 0 and tab.is_visible("12 exchanges left")
    expect tab.is_checked("They steer her offer")
  }
}

test "a frozen tab can't propose with marks that it hasn't seen, or add a third" {
  first = open_talks()
  second = open_tab("/")
  while_frozen(first, () => {
    for topic in [Topic.altitude, Topic.shadow] { toggle_mark(second, topic) }
    expect marked(first) == [:altitude, :shadow]
  })

  after = second.stored(:local, "game")
  first.click(each("Propose these terms", "Stand firm on the rain"))
  expect first.is_visible(not_done) and first.stored(:local, "game") == after
  expect marked(first) == [:altitude, :shadow]
}

test "a frozen tab can't sign at an anniversary that another has let stand" {
  first = open_wedding(fudged)
  send_for_envoy(first, 13)
  propose(first, mended)
  second = open_tab("/")
  while_frozen(first, () => second.click("Let things stand"))

  sign(first)
  expect first.is_visible(not_done)
  for tab in [first, second] {
    tab.reload()
    expect tab.is_visible("You let things stand.") and not tab.screen().contains("codicil")
  }

  turn_to(first, 16)
  for tab in [first, second] { expect tab.texts(css(".stamp")) == ["Quarrel −9"] }
}

test "a tab that slept through an exchange doesn't sign an offer that it never showed" {
  tab = open_talks()
  tab.click("Sign her offer")
  var newer = Game(7)
  newer.redraft(Contract.all(:brume))
  newer.propose()
  tab.store(:local, "game", json.encode(newer), is_heard: false)
  tab.click("Sign and seal")
  expect tab.is_visible(not_done) and tab.is_visible("11 exchanges left")

  tab.click("Sign her offer")
  shown = tab.texts(css(".deed dd"))
  expect shown[0] == "Brume shall ride one hundred fathoms above Larkmoor, in every season."
  tab.click("Sign and seal")
  expect tab.is_visible("With a Slight Bump") and tab.texts(css(".deed dd")) == shown
}

test "a page turned back in another tab doesn't stop this one from settling" {
  first = open_wedding(bargain)
  turn_to(first, 12)
  turned_back = first.stored(:local, "game")
  first.click("Turn the page")
  first.store(:local, "game", turned_back, is_heard: false)
  first.click("Let things stand")
  expect open_tab("/").is_visible("You let things stand.")
}

test "a stale move of any kind is refused, and leaves the save as it was" {
  set_time_limit(120s)
  wed: List<Move> = [:begin(7), :sign]
  to_year_13 = wed + [Move.turn_page; 7]
  countered = to_year_13 + [:send_for_envoy, :redraft(Contract.all(:even)), :propose]
  (so_far, presses): (List<Move>, List<Text>) = each(
    ([], ["Receive the envoy"]),
    ([:begin(7)], ["We steer"]),
    ([:begin(7)], ["Stand firm on the rain"]),
    ([:begin(7)], ["Copy to draft"]),
    ([:begin(7), :propose], ["Read: Her counteroffer 1", "Copy to draft: Her counteroffer 1"]),
    ([:begin(7)], ["Propose these terms"]),
    ([:begin(7)], to_sign),
    ([:begin(7)], to_elope),
    ([:begin(7)], to_leave),
    ([:begin(7), :sign], ["Turn the page"]),
    ([:begin(7), :sign, :turn_page], ["Back"]),
    ([:begin(7), :sign], to_skip_anniversaries),
    (to_year_13, ["Let things stand"]),
    (to_year_13, ["Send for the envoy"]),
    (countered, ["Let things stand"]),
    (countered, to_sign),
    (to_year_13 + [:let_stand] + [Move.turn_page; 7] + [:let_stand], ["Skip to the album"]),
    ([:begin(7), :elope, :skip_anniversaries], to_negotiate_again),
  )

  // A stray change may only show at one stage, so the other tab has reached each in turn.
  begun: List<Move> = [:begin(7), :redraft(Contract.all(:vague))]
  since: List<Move> = each([], [:sign, :turn_page], [:elope, :skip_anniversaries])
  newer = json.encode(game_after(begun + since))

  tab = open_saved(game_after(so_far))
  tab.store(:local, "game", newer, is_heard: false)
  click_each(tab, presses)
  expect tab.is_visible(not_done)
  expect tab.stored(:local, "game") == newer
}

test "whatever another tab does, a dialog keeps its words, and a yes is to those or to nothing" {
  set_time_limit(240s)
  talking: List<Move> = [:begin(7), :propose]
  wed = talking + [Move.sign]
  resumed = wed + [Move.turn_page; 7] + [:send_for_envoy, :redraft(Contract.all(:vague)), :propose]
  (so_far, opener, yes): (List<Move>, Text, List<Text>) = each(
    (talking, "Sign her offer", ["Sign and seal"]),
    (resumed, "Sign her offer", ["Sign and seal"]),
    (talking, "Sign her offer", ["Marry with no contract", "Tear it up"]),
    (resumed, "New betrothal", ["Leave it"]),
    (wed, "Skip to the album", ["Let them stand"]),
    (wed + [Move.skip_anniversaries], "Negotiate again", ["Turn back"]),
  )
  asked_about = game_after(so_far)

  // Some of these change nothing at some stages, and then the yes has to count.
  meanwhile: List<Move> = each(
    [:mark(:rain, true)],
    [:redraft(Contract.all(:larkmoor))],
    [:redraft(Contract.all(:larkmoor)), :propose],
    [:redraft(asked_about.versions().latest() else Contract.all(:brume)), :propose],
    [:sign],
    [:elope],
    [:let_stand],
    [:skip_anniversaries],
    [:leave],
    [:leave, :begin(2026)],
  )
  newer = game_after(so_far + meanwhile)

  tab = open_saved(asked_about)
  tab.click(opener)
  (words, clauses) = (tab.texts(css("dialog")), tab.texts(css("dialog dd")))
  tab.store(:local, "game", json.encode(newer))
  expect words.size == 1 and tab.texts(css("dialog")) == words
  click_each(tab, yes)
  expect tab.count(css("dialog")) == 0

  has_moved_on = newer != asked_about
  kept = tab.stored(:local, "game") else ""
  expect tab.is_visible(not_done) == has_moved_on and (kept == json.encode(newer)) == has_moved_on
  expect tab.texts(css("main")) == open_tab("/").texts(css("main"))
  if yes == ["Sign and seal"] and not has_moved_on {
    signed = json.decode<Game>(kept).versions().latest() else panic("nothing was signed")
    expect Topic.all.map(topic => clause(signed, topic) else "(Left out.)") == clauses
  }
}
