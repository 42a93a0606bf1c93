// Steps that the page tests share. Most of them play betrothal 7, in which the Queen's stakes are
// 4 5 2 6 3 1. The envoy's are 1 6 3 4 2 5, her allowance is 32, and she sticks at inheritance.
import json
import test_tabs { BrowserTab, css, open_blank_tab, open_tab }
import ./rules/contract { Contract, Term, Topic }
import ./rules/game { Game, no_game }
import ./rules/moves { Move }
import ./rules/wording { clause }

pub const not_done = "That wasn’t done, because the game has moved on in another tab."

// The presses that make each move that has a dialog.
pub const to_sign: List<Text> = ["Sign her offer", "Sign and seal"]
pub const to_elope: List<Text> = ["Sign her offer", "Marry with no contract", "Tear it up"]
pub const to_skip_anniversaries: List<Text> = ["Skip to the album", "Let them stand"]
pub const to_negotiate_again: List<Text> = ["Negotiate again", "Turn back"]
pub const to_leave: List<Text> = ["New betrothal", "Leave it"]

pub fn click_each(tab: BrowserTab, presses: [Text]) {
  for press in presses { tab.click(press) }
}

pub fn sign(tab: BrowserTab) { click_each(tab, to_sign) }

pub fn elope(tab: BrowserTab) { click_each(tab, to_elope) }

pub fn skip_anniversaries(tab: BrowserTab) { click_each(tab, to_skip_anniversaries) }

pub fn negotiate_again(tab: BrowserTab) { click_each(tab, to_negotiate_again) }

pub fn leave_betrothal(tab: BrowserTab) { click_each(tab, to_leave) }

pub fn begin(tab: BrowserTab, number: Int) {
  tab.type("Betrothal no.", "{number}")
  tab.click("Receive the envoy")
}

pub fn open_talks(number: Int = 7) -> BrowserTab {
  tab = open_tab("/")
  begin(tab, number)
  tab
}

pub fn game_after(made: [Move]) -> Game {
  var game = no_game
  for move in made { _ = moves.make(edit game, copy game, move) }
  game
}

pub fn open_saved_text(text: Str) -> BrowserTab {
  tab = open_blank_tab()
  tab.store(:local, "game", text)
  tab.visit("/")
  tab
}

pub fn open_saved(game: Game) -> BrowserTab { open_saved_text(json.encode(game)) }

pub fn draft(tab: BrowserTab, terms: [Term; 6]) {
  for i, topic in Topic.all {
    tab.click(css(".topic-{topic.name} .term-{terms[i].name} input"))
  }
}

pub fn propose(tab: BrowserTab, terms: [Term; 6]) {
  draft(tab, terms)
  tab.click("Propose these terms")
}

// Marks the article, or releases it if it's marked.
pub fn toggle_mark(tab: BrowserTab, topic: Topic) { tab.click("Stand firm on {topic.noun}") }

pub fn marked(tab: BrowserTab) -> List<Topic> {
  Topic.all.filter(topic => tab.is_checked("Stand firm on {topic.noun}"))
}

pub fn copy_from_minutes(tab: BrowserTab, name: Str) {
  for step in ["Read", "Copy to draft"] { tab.click("{step}: {name}") }
}

// The words in that part of each exchange's row of the minutes, oldest first.
pub fn minuted(tab: BrowserTab, part: Str) -> List<List<Text>> {
  rows = tab.count(css(".minutes li"))
  List.filled_by(rows, i => tab.texts(css(".minutes li:nth-last-child({i + 1}) {part}")))
}

pub fn drafted(tab: BrowserTab) -> List<Text> { tab.texts(css(".choice:has(:checked) span")) }

pub fn offered(tab: BrowserTab) -> List<Text> { tab.texts(css(".choice:has(.seal) span")) }

// The best plain bargain, which costs the envoy 28 and wins 52 of the Queen's favor.
pub const bargain: [Term; 6] = [:larkmoor, :brume, :brume, :larkmoor, :larkmoor, :brume]

pub fn open_wedding(terms: [Term; 6]) -> BrowserTab {
  tab = open_talks()
  propose(tab, terms)
  sign(tab)
  tab
}

// Reads on by that many events, and lets things stand at any anniversary on the way.
pub fn turn_pages(tab: BrowserTab, count: Int) {
  for _ in 0..count {
    tab.click("Turn the page")
    if tab.count(css(".anniversary")) == 0 { continue }
    click_each(tab, ["Let things stand", "Turn the page"])
  }
}

pub fn year(tab: BrowserTab) -> Text { tab.texts(css(".page .eyebrow"))[0] }

pub fn turn_to(tab: BrowserTab, wanted: Int, button: Str = "Turn the page") {
  while year(tab) != "Year {wanted}" { tab.click(button) }
}

pub fn open_album(terms: [Term; 6]) -> BrowserTab {
  tab = open_wedding(terms)
  skip_anniversaries(tab)
  tab
}

pub fn expect_the_bargains_album(tab: BrowserTab) {
  expect tab.texts(css(".final .ledger b")) == ["+6", "−7", "+6", "−15", "+6", "+6"]
  expect tab.texts(css(".tally dd")) == ["13", "5", "62"]
  expect tab.has_text(css(".epitaph"), "your Queen delighted")
  expect tab.has_text(css(".finale figcaption"), "You found the best bargain")
}

// A different package for each of the twelve exchanges. She refuses all, as they ask for the rain.
pub fn refused(exchange: Int) -> [Term; 6] {
  [Term.all[exchange % 4], :larkmoor, :even, :even, Term.all[exchange / 4], :even]
}

pub fn waste_exchanges(tab: BrowserTab, count: Int) {
  for exchange in 0..count { propose(tab, refused(exchange)) }
}

pub fn expect_deed(tab: BrowserTab, terms: [Term; 6]) {
  expect tab.texts(css(".deed dd"))[..6]
    == Topic.all.filter_map(topic => clause(Contract { terms }, topic))
}

pub fn send_for_envoy(tab: BrowserTab, anniversary: Int) {
  turn_to(tab, anniversary)
  tab.click("Send for the envoy")
}

pub fn sign_at(tab: BrowserTab, anniversary: Int, terms: [Term; 6]) {
  send_for_envoy(tab, anniversary)
  propose(tab, terms)
  sign(tab)
}

// The envoy accepts each of these three versions. They win 61, 51 and 48 of the Queen's favor.
pub const fudged: [Term; 6] = [:vague, :vague, :even, :vague, :vague, :vague]
pub const mended: [Term; 6] = [:larkmoor, :even, :even, :even, :vague, :brume]
pub const struck: [Term; 6] = [:larkmoor, :even, :even, :missing, :even, :brume]

pub fn open_album_with_codicils() -> BrowserTab {
  tab = open_wedding(fudged)
  sign_at(tab, 13, mended)
  sign_at(tab, 26, struck)
  tab.click("Skip to the album")
  tab
}

// These presses visit every screen.
pub const tour = ["Receive the envoy", "Propose these terms"]
  + to_sign
  + ["Turn the page"]
  + to_skip_anniversaries
  + ["Her secrets"]
  + to_leave
