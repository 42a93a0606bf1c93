import test_tabs { css }
import ../rules/almanac { forty_years }
import ../rules/betrothal { Betrothal, Number }
import ../rules/contract { Term }
import ../rules/marriage { Marriage }
import ../rules/versions { Versions }
import ../steps {
  bargain, fudged, negotiate_again, open_album, open_album_with_codicils, open_talks, open_wedding,
  propose, sign, sign_at, skip_anniversaries, turn_pages,
}

with test_tabs

test "the last page leads to the album, which sums up the forty years" {
  tab = open_wedding(bargain)
  turn_pages(tab, 18)
  tab.click("Open the album")
  expect tab.texts(css(".finale header > *")) == ["After 40 years", "A Weathered Peace"]
  expect tab.texts(css(".tally dd")) == ["13", "5", "62"]
  expect tab.has_text(css(".epitaph"), "your Queen delighted. You are made a duke.")
  expect tab.has_text(css(".finale figcaption"), "You found the best bargain")
  expect tab.count(css(".photograph")) == 20 and tab.count(css(".finale .planks")) == 1
}

test "an undocking ends the album early, and the chart shows what might have been" {
  tab = open_album([Term.missing; 6])
  expect tab.texts(css(".finale header > *")) == ["After 16 years", "The Undocking"]
  expect tab.texts(css(".tally dd")) == ["0", "8", "0"]
  expect tab.has_text(css(".epitaph"), "displeased. Each island says that you came from the other")
  expect tab.count(css(".photograph")) == 9 and tab.count(css(".finale .planks")) == 0
  expect (tab.attribute(css(".bond"), "points") else "").ends_with(" 208,100")
  expect (tab.attribute(css(".rival"), "points") else "").ends_with(" 481,38")
}

test "every dispute in the album quotes the deed, and only open clauses have readings" {
  tab = open_wedding([:vague, :brume, :missing, :larkmoor, :even, :brume])
  deed = tab.texts(css(".deed dd"))
  skip_anniversaries(tab)

  // These are the articles that the storms test, in order. The three births have nothing to quote.
  articles = [0, 5, 3, 1, 4, 3, 0, 4, 5, 1, 3, 1, 5, 0, 4]
  expect tab.texts(css("blockquote")) == articles.map(article => deed[article])
  read_two_ways = tab.texts(css(".story:has(.readings) .eyebrow"))
  expect read_two_ways == ["Year 2", "Year 4", "Year 15", "Year 18", "Year 32", "Year 36"]
  tab.click("The contract")
  expect tab.texts(css(".deed dd")) == deed
}

test "each betrothal's album has its own events and dashed line, and leads back to its talks" {
  number: Number = each(1, 2026, 9999)
  tab = open_talks(number)
  sign(tab)
  skip_anniversaries(tab)
  events = forty_years(number)
  expect tab.is_visible("Betrothal no. {number}")
  expect tab.texts(css(".story .eyebrow")) == events.map(it => "Year {it.year}")
  expect tab.texts(css(".story h2")) == events.map(it => it.incident.title)
  expect tab.texts(css(".story header + p")) == events.map(it => it.incident.trouble)

  parties = Betrothal(number)
  best = Marriage(parties, Versions.unamended(parties.best_bargain), events).episodes
  points = best.map(it => "{it.dispute.event.year * 13},{100 - it.bond}").join(" ")
  expect tab.attribute(css(".rival"), "points") == "0,40 {points}"

  negotiate_again(tab)
  expect tab.is_visible("Betrothal no. {number}") and tab.is_visible("12 exchanges left")
}

test "each ending has its own title and closing words, and an epitaph for the Queen's mood" {
  set_time_limit(120s)
  (terms, title, closing, epitaph): ([Term; 6], Text, Text, Text) = each(
    ([:even, :even, :brume, :even, :even, :brume], "One Country", "roses", "never forgave you"),
    ([:vague, :brume, :missing, :larkmoor, :even, :brume], "One Country", "roses", "pear"),
    ([:larkmoor, :brume, :brume, :vague, :larkmoor, :brume], "A Weathered Peace", "dance", "bench"),
    ([Term.vague; 6], "Separate Breakfasts", "rust", "knighthood"),
    ([Term.brume; 6], "Separate Breakfasts", "rust", "distant cloud"),
    ([Term.missing; 6], "The Undocking", "unhooked", "the other one"),
  )
  tab = open_album(terms)
  expect tab.texts(css(".finale h2")) == [title]
  expect tab.has_text(css(".finale header + p"), closing)
  expect tab.has_text(css(".epitaph"), epitaph)
  expect tab.has_text(css(".finale figcaption"), "The dashed line is")
  are_together = title == "One Country" or title == "A Weathered Peace"
  expect tab.count(css(".finale .heart")) == if are_together { 1 } else { 0 }
}

test "a cold ending with a delighted Queen earns a knighthood, at no particular time" {
  tab = open_album(fudged)
  expect tab.texts(css(".tally dd"))[2] == "37"
  expect tab.texts(css(".epitaph")) == [
    "The contract left your Queen delighted. You were given a knighthood. It has not been mentioned since.",
  ]
}

test "a plain bargain that ties for the best is credited too" {
  tab = open_talks(1)
  propose(tab, [:even, :brume, :larkmoor, :brume, :larkmoor, :even])
  sign(tab)
  skip_anniversaries(tab)
  expect tab.has_text(css(".epitaph"), "your Queen delighted")
  expect tab.has_text(css(".finale figcaption"), "You found the best bargain")
  expect tab.has_text(css(".finale figcaption"), "The dashed line is the bond under another")
}

test "the bond after a quarrel can be read without a mouse" {
  tab = open_album(bargain)
  expect tab.has_text(css(".photographs .paper", showing: "The New Spires"), "61")
}

test "all that a dot of the chart tells a mouse is written beside its photograph" {
  tab = open_album(each(bargain, [Term.vague; 6], [Term.missing; 6]))
  titles = tab.texts(css(".photographs .story h2"))
  captions = tab.texts(css(".photographs .caption"))
  expect captions.size == tab.count(css(".chart [data-tip]"))
  for i, title in titles {
    bond = captions[i].strip_prefix("The bond stood at ") else panic("a caption has no bond")

    // The first dot is the wedding's.
    expect tab.attribute(css(".chart circle:nth-of-type({i + 2})"), "data-tip") == "{title}: {bond}"
  }
}

test "the anniversaries are in their places" {
  years = open_album(bargain).texts(css(".photographs header .eyebrow"))
  expect years[5..8] == ["Year 12", "Year 13", "Year 15"]
  expect years[12..15] == ["Year 25", "Year 26", "Year 28"]
}

test "the deed stays as first signed, and is followed by each codicil" {
  set_time_limit(120s)
  tab = open_album_with_codicils()
  expect tab.texts(css(".tally dd")) == ["16", "2", "84"]
  expect tab.texts(css(".final .ledger b")) == ["+7", "+9", "+9", "−17", "+9", "+7"]
  expect tab.has_text(css(".epitaph"), "The contract left your Queen delighted.")
  tab.click("The contract")
  expect tab.count(css(".contract:nth-child(1) .term-vague")) == 5
  expect tab.texts(css(".contract h2")) == ["The Codicil of Year 13", "The Codicil of Year 26"]
  expect tab.texts(css(".contract:nth-child(2) dt"))
    == ["I. Altitude", "II. Rain", "IV. Shadow", "VI. Helm"]
  expect tab.texts(css(".contract:nth-child(3) dd")) == [
    "(Struck out.)",
    "Each island shall mend and pay for the moorings, as far as the middle link.",
  ]
  expect tab.count(css(".confetti")) == 0
}

test "swapping one best bargain for another keeps the credit" {
  tab = open_talks(1)
  propose(tab, [:even, :brume, :larkmoor, :brume, :larkmoor, :even])
  sign(tab)
  sign_at(tab, 13, Betrothal(1).best_bargain.terms)
  skip_anniversaries(tab)
  expect tab.has_text(css(".finale figcaption"), "You found the best bargain")
  expect tab.has_text(css(".finale figcaption"), "You found more than one")
}
