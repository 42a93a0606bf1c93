// Follows every clause from its button, through the parchment and the deed, to its quotations.
import test_tabs { BrowserTab, css }
import ./rules/contract { Term }
import ./steps { click_each, draft, open_talks, skip_anniversaries, to_sign }

with test_tabs

// What each button has to sign. A vague clause goes by its article, since those buttons are alike.
table promised(button: Str) -> Str {
  "We ride high"   => "Larkmoor shall ride one hundred fathoms above Brume, in every season."
  "They ride high" => "Brume shall ride one hundred fathoms above Larkmoor, in every season."
  "Level"          => "The islands shall ride level, doorstep to doorstep, and rise and sink as one."
  "Altitude"       => "Each island shall keep such height as befits its dignity."
  "Mostly ours"    => "Of every ten barrels of rain, Larkmoor shall draw eight and Brume two."
  "Mostly theirs"  => "Of every ten barrels of rain, Brume shall draw eight and Larkmoor two."
  "Half each"      => "Of every ten barrels of rain, each island shall draw five."
  "Rain"           => "The rain shall be shared as need and affection may suggest."
  "Our heirs"      => "Every child of this line shall be heir to Larkmoor first, and be raised there."
  "Their heirs"    => "Every child of this line shall be heir to Brume first, and be raised there."
  "Joint heirs"    => "Every child of this line shall inherit both islands, and live on each by turns."
  "Inheritance"    => "The children shall inherit in the customary manner."
  "We get sun"     => "Whenever one island must lie in the other’s shadow, it shall be Brume."
  "They get sun"   => "Whenever one island must lie in the other’s shadow, it shall be Larkmoor."
  "Swap at noon"   => "The islands shall change places at noon, and each lie half the day in shadow."
  "Shadow"         => "Neither island shall darken the other unduly."
  "They pay"       => "Brume shall mend and pay for every chain and bridge between the islands."
  "We pay"         => "Larkmoor shall mend and pay for every chain and bridge between the islands."
  "Split the bill" => "Each island shall mend and pay for the moorings, as far as the middle link."
  "Moorings"       => "The moorings shall be kept in order by those best placed to do so."
  "We steer"       => "Larkmoor’s pilot shall set the course, and Brume shall follow it."
  "They steer"     => "Brume’s pilot shall set the course, and Larkmoor shall follow it."
  "Take turns"     => "Larkmoor’s pilot shall steer on odd days, and Brume’s on even days."
  "Helm"           => "The islands shall go wherever the common good may blow them."
  else             => "no such button"
}

// The envoy accepts each of these, and between them they press all eighteen plain buttons.
const plain_packages: List<List<Text>> = [
  ["We ride high", "Mostly theirs", "Their heirs", "We get sun", "They pay", "They steer"],
  ["They ride high", "Mostly ours", "Joint heirs", "They get sun", "We pay", "They steer"],
  ["They ride high", "Mostly theirs", "Our heirs", "They get sun", "We pay", "We steer"],
  ["Level", "Half each", "Their heirs", "They get sun", "Split the bill", "Take turns"],
  ["Level", "Half each", "Their heirs", "Swap at noon", "We pay", "They steer"],
]

const articles = ["Altitude", "Rain", "Inheritance", "Shadow", "Moorings", "Helm"]
const numerals = ["I", "II", "III", "IV", "V", "VI"]

fn expect_signed_and_quoted(tab: BrowserTab, words: [Text]) {
  expect tab.texts(css(".wording")) == words
  tab.click("Propose these terms")
  for step in to_sign {
    tab.click(step)
    expect tab.texts(css(".deed dd")) == words
  }

  skip_anniversaries(tab)
  headings = List.filled_by(6, i => "Article {numerals[i]}, {articles[i]}")
  cited = tab.texts(css(".story figcaption")).map(it => headings.find(it) else panic("no article"))
  expect Set.of(cited).size == 6
  expect tab.texts(css("blockquote")) == cited.map(article => words[article])
}

test "each plain button signs the words that it promises, and the disputes quote them" {
  buttons = plain_packages[each(0..5)]
  tab = open_talks()
  for button in buttons { tab.click(css(".choice span", text: button)) }
  expect_signed_and_quoted(tab, buttons.map(button => Text(promised(button))))
  expect tab.count(css(".readings")) == 0
}

test "each vague clause is signed and quoted too, and every dispute reads it two ways" {
  tab = open_talks()
  draft(tab, [Term.vague; 6])
  expect_signed_and_quoted(tab, articles.map(article => Text(promised(article))))
  expect tab.count(css(".readings")) == tab.count(css(".story"))
}

test "before it's signed, the deed marks just the vague articles" {
  tab = open_talks()
  draft(tab, [:vague, :brume, :missing, :larkmoor, :even, :brume])
  click_each(tab, ["Propose these terms", "Sign her offer"])
  expect tab.texts(css(".deed dt")) == [
    "I. Altitude (vague)",
    "II. Rain",
    "III. Inheritance",
    "IV. Shadow",
    "V. Moorings",
    "VI. Helm",
  ]
}
