import test_tabs { css }
import ../rules/contract { Contract, Term }
import ../rules/game { Game }
import ../rules/versions { Versions }
import ../steps { open_album, open_wedding, turn_pages }

with test_tabs

// The moral has to name the right realm.
fn expected_moral(told: Page) -> Text {
  if told.dispute.way == :even {
    if told.dispute.term == :even { return "Fair shares leave nothing to resent." }
    return "There was goodwill enough to meet halfway."
  }

  (winner, loser) = if told.dispute.way == :larkmoor {
    ("Larkmoor", "Brume")
  } else {
    ("Brume", "Larkmoor")
  }

  if told.dispute.readings is not none {
    return "{winner} forces its reading. {loser} will remember."
  }

  if told.change < 0 { return "The words are plain, and {loser} resents them." }
  "{loser} keeps its word with good grace."
}

test "every story in the album shows what the rules worked out" {
  // Between them, these two marriages have all eight morals.
  terms: [Term; 6] = each(
    [:vague, :brume, :brume, :vague, :even, :brume],
    [:vague, :brume, :missing, :larkmoor, :even, :brume],
  )
  tab = open_album(terms)
  pages = Game(7).marriage_under(Versions.unamended(Contract { terms })).pages
  argued = pages.filter_map(it => it.dispute.readings)
  expect tab.texts(css("blockquote")) == pages.filter_map(it => it.dispute.citation)
  expect tab.texts(css(".readings .term-larkmoor"))
    == argued.map(it => "Larkmoor’s reading {it.larkmoor}")
  expect tab.texts(css(".readings .term-brume")) == argued.map(it => "Brume’s reading {it.brume}")
  expect tab.texts(css(".outcome")) == pages.map(it => Text(it.dispute.outcome()))
  expect tab.texts(css(".story footer small")) == pages.map(expected_moral)
}

test "an accommodation that adds nothing says that the bond is full" {
  set_time_limit(120s)
  tab = open_wedding([:even, :even, :even, :even, :even, :brume])
  var years = List<Text>(), stamps = List<Text>()
  for page in 0..18 {
    turn_pages(tab, 1)
    years.append(tab.texts(css(".story .eyebrow")))
    stamps.append(tab.texts(css(".stamp")))
    expect tab.is_visible("The bond stands at 100") == (page >= 13)
    expect not tab.screen().contains("+0")
  }

  expect years[13..] == ["Year 30", "Year 32", "Year 34", "Year 36", "Year 37"]
  expect stamps[13] == "Accommodation +3"
  expect stamps[14..] == ["Accommodation: the bond is full"; 4]
  tab.click("Open the album")
  expect tab.texts(css(".stamp")) == stamps and not tab.screen().contains("+0")
  expect tab.texts(css(".tally dd")) == ["18", "0", "100"]
}
