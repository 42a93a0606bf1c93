import test_tabs { BrowserTab, css }
import ../rules/contract { Contract, Term }
import ../rules/game { Game }
import ../rules/versions { Versions }
import ../steps {
  bargain, elope, fudged, mended, open_album, open_talks, open_wedding, sign_at, struck, turn_pages,
  turn_to, year,
}

with test_tabs

test "a plain clause is quoted, and has no rival readings even in a quarrel" {
  tab = open_wedding(bargain)
  turn_pages(tab, 4)
  expect tab.texts(css(".story h2")) == ["The New Spires"]
  expect tab.texts(css("figcaption")) == ["Article IV, Shadow"]
  expect tab.texts(css("blockquote"))
    == ["Whenever one island must lie in the other’s shadow, it shall be Brume."]
  expect tab.count(css(".readings")) == 0
  expect tab.has_text(css(".outcome"), "The shade falls on Brume")
  expect tab.texts(css(".story footer > *"))
    == ["Quarrel −5", "The words are plain, and Brume resents them."]
}

test "a vague clause is quoted and a missing one isn't, and both are read two ways" {
  tab = open_wedding([:vague, :brume, :missing, :larkmoor, :larkmoor, :brume])
  turn_pages(tab, 1)
  expect tab.texts(css("blockquote"))
    == ["Each island shall keep such height as befits its dignity."]
  expect tab.texts(css(".readings p")) == [
    "Larkmoor’s reading Dignity comes with age, and ours is the older crown.",
    "Brume’s reading Dignity is a matter of bearing, and they have a pig in their coat of arms.",
  ]
  expect tab.texts(css(".stamp")) == ["Accommodation +3"]
  turn_pages(tab, 1)
  expect tab.count(css("blockquote")) == 0 and tab.count(css(".silence")) == 1
  expect tab.count(css(".readings p")) == 2
}

// The moral has to name the right realm.
fn expected_moral(episode: Episode) -> Text {
  if episode.dispute.way == :even {
    if episode.dispute.term == :even { return "Fair shares leave nothing to resent." }
    return "There was goodwill enough to meet halfway."
  }

  (winner, loser) = if episode.dispute.way == :larkmoor {
    ("Larkmoor", "Brume")
  } else {
    ("Brume", "Larkmoor")
  }

  if episode.dispute.readings is not none {
    return "{winner} forces its reading. {loser} will remember."
  }

  if episode.change < 0 { return "The words are plain, and {loser} resents them." }
  "{loser} keeps its word with good grace."
}

test "every story in the album shows what the rules worked out" {
  // Between them, these two marriages have all eight morals.
  terms: [Term; 6] = each(
    [:vague, :brume, :brume, :vague, :even, :brume],
    [:vague, :brume, :missing, :larkmoor, :even, :brume],
  )
  tab = open_album(terms)
  episodes = Game(7).marriage_under(Versions.unamended(Contract { terms })).episodes
  argued = episodes.filter_map(it => it.dispute.readings)
  expect tab.texts(css("blockquote")) == episodes.filter_map(it => it.dispute.citation)
  expect tab.texts(css(".readings .term-larkmoor"))
    == argued.map(it => "Larkmoor’s reading {it.larkmoor}")
  expect tab.texts(css(".readings .term-brume")) == argued.map(it => "Brume’s reading {it.brume}")
  expect tab.texts(css(".outcome")) == episodes.map(it => Text(it.dispute.outcome()))
  expect tab.texts(css(".story footer small")) == episodes.map(expected_moral)
}

test "an accommodation that adds nothing says that the bond is full" {
  set_time_limit(120s)
  tab = open_wedding([:even, :even, :even, :even, :even, :brume])
  var years = List<Text>(), stamps = List<Text>()
  for index in 0..18 {
    turn_pages(tab, 1)
    years.append(tab.texts(css(".story .eyebrow")))
    stamps.append(tab.texts(css(".stamp")))
    expect tab.is_visible("The bond stands at 100") == (index >= 13)
    expect not tab.screen().contains("+0")
  }

  expect years[13..] == ["Year 30", "Year 32", "Year 34", "Year 36", "Year 37"]
  expect stamps[13] == "Accommodation +3"
  expect stamps[14..] == ["Accommodation: the bond is full"; 4]
  tab.click("Open the album")
  expect tab.texts(css(".stamp")) == stamps and not tab.screen().contains("+0")
  expect tab.texts(css(".tally dd")) == ["18", "0", "100"]
}

test "a dispute quotes the clause then in force, and names the codicil that last changed it" {
  set_time_limit(120s)
  tab = open_wedding(fudged)
  turn_to(tab, 12)
  first_readings = tab.texts(css(".readings p"))
  sign_at(tab, 13, mended)
  turn_to(tab, 15)
  expect tab.texts(css("figcaption")) == ["Article III, Inheritance"]
  turn_to(tab, 16)
  expect tab.texts(css(".story figure > *")) == [
    "Article IV, Shadow, as changed by the codicil of year 13",
    "The islands shall change places at noon, and each lie half the day in shadow.",
  ]
  expect tab.count(css(".readings")) == 0 and tab.texts(css(".stamp")) == ["Accommodation +3"]
  turn_to(tab, 21)
  expect tab.texts(css("figcaption")) == ["Article V, Moorings"]
  expect Set.of(first_readings + tab.texts(css(".readings p"))).size == 4

  turn_to(tab, 26)
  expect tab.is_visible("The bond stands at 82")
  sign_at(tab, 26, struck)
  turn_to(tab, 28)
  expect tab.texts(css(".story figure > *")) == [
    "Article IV, Shadow",
    "The codicil of year 26 struck this clause out. The clerks hold the blot up to the light.",
  ]

  // This would be 10 if the quarrel of year 8 were forgotten.
  expect tab.count(css(".readings")) == 1 and tab.texts(css(".stamp")) == ["Quarrel −11"]
  turn_to(tab, 30)
  expect tab.texts(css("figcaption")) == ["Article II, Rain, as changed by the codicil of year 13"]
}

// The words on the screen, and the parts of the picture that follow the terms.
fn as_seen(tab: BrowserTab) -> (Text, List<Int>, Text?) {
  drawn = [".wandering", ".wavering", ".shaded", ".sail", ".chain", ".chain.larkmoors", ".crown"]
  (tab.screen(), drawn.map(part => Int(tab.count(css(part)))), tab.attribute(css(".planks"), "d"))
}

test "nothing that's signed at an anniversary changes an earlier page, or its picture" {
  set_time_limit(120s)
  has_eloped = each(false, true)
  tab = if has_eloped { open_talks() } else { open_wedding(fudged) }
  if has_eloped { elope(tab) }
  var seen = List<(Text, List<Int>, Text?)>()
  for _ in 0..15 {
    if year(tab) == "Year 13" {
      sign_at(tab, 13, if has_eloped { bargain } else { mended })
    }

    if year(tab) == "Year 26" { sign_at(tab, 26, struck) }
    seen.push(as_seen(tab))
    tab.click("Turn the page")
  }

  for earlier in seen.reversed() {
    tab.click("Back")
    expect as_seen(tab) == earlier and not tab.is_visible("Send for the envoy")
    if year(tab) == "Year 8" and not has_eloped {
      expect tab.texts(css("blockquote, .stamp"))
        == ["Neither island shall darken the other unduly.", "Quarrel −9"]
    }
  }
}
