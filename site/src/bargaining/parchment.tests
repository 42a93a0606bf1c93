import test_tabs { css }
import ../steps { bargain, draft, elope, fudged, open_talks, open_wedding, refused, send_for_envoy }

with test_tabs

test "the articles show the Queen's stakes and the envoy's offer" {
  tab = open_talks()
  expect Topic.all.map(topic => tab.count(css(".topic-{topic.name} .lit"))) == [4, 5, 2, 6, 3, 1]
  expect tab.texts(css(".choice:has(.seal) span"))
    == ["Level", "Mostly theirs", "Their heirs", "Swap at noon", "Split the bill", "They steer"]
}

test "choosing a term rewrites its clause, and the draft outlasts a reload" {
  tab = open_talks()
  draft(tab, [:larkmoor, :vague, :missing, :brume, :even, :even])
  tab.reload()
  expect tab.is_checked("We ride high")
  expect tab.texts(css(".wording"))[..4] == [
    "Larkmoor shall ride one hundred fathoms above Brume, in every season.",
    "The rain shall be shared as need and affection may suggest.",
    "(The draft says nothing of this.)",
    "Whenever one island must lie in the other’s shadow, it shall be Larkmoor.",
  ]
}

test "after an elopement, it's the draft that says nothing" {
  tab = open_talks()
  elope(tab)
  send_for_envoy(tab, 13)
  expect tab.texts(css(".wording")) == ["(The draft says nothing of this.)"; 6]
}

test "when the draft leaves out an article that's in force, it's the draft that says nothing" {
  tab = open_wedding(fudged)
  send_for_envoy(tab, 13)
  tab.click(css(".topic-shadow .term-missing input"))
  expect tab.texts(css(".topic-shadow .wording")) == ["(The draft says nothing of this.)"]
  expect tab.texts(css(".topic-shadow .in-force")) == ["Vague"]
}

test "the meter adds up the Queen's favor" {
  tab = open_talks()
  expect tab.is_visible("Favor 42. She is content at 44, and delighted at 52.")
  expect tab.texts(css(".favor b")) == ["displeased"]
  expect tab.attribute(css(".fill"), "style") == "width: 50%;"
  expect tab.attribute(css(".track i:first-of-type"), "style") == "left: 52%;"
  expect tab.attribute(css(".track i:last-of-type"), "style") == "left: 61%;"
  tab.click("We steer")
  expect tab.texts(css(".favor b")) == ["content"]
  tab.click("We ride high")
  expect tab.is_visible("Favor 52. She is content at 44, and delighted at 52.")
  expect tab.texts(css(".favor b")) == ["delighted"]
}

test "a double click spends one exchange" {
  tab = open_talks()
  expect tab.is_visible("12 exchanges left")
  tab.double_click("Propose these terms")
  expect tab.is_visible("She has refused these terms.") and tab.is_disabled("Propose these terms")
  tab.click("We steer")
  expect tab.is_visible("11 exchanges left")
}

test "after an answer, the exchanges left show as well as the advice" {
  tab = open_talks()
  steps.propose(tab, [Term.even; 6])
  expect tab.is_visible("She has refused these terms.") and tab.is_visible("11 exchanges left")
  steps.propose(tab, [:larkmoor, :even, :vague, :larkmoor, :even, :brume])
  steps.propose(tab, bargain)
  expect tab.is_visible("This is her offer. You can sign it.")
    and tab.is_visible("9 exchanges left")
}

test "the exchanges left show before and after each of the twelve" {
  set_time_limit(120s)
  tab = open_talks()
  var shown = List<Text>()
  for exchange in 0..12 {
    draft(tab, refused(exchange))
    shown.push(tab.texts(css(".proposal small")).join(". "))
    tab.click("Propose these terms")
    shown.push(tab.texts(css(".proposal small")).join(". "))
  }

  for spent in 0..10 {
    expect shown[2 * spent] == "{12 - spent} exchanges left"
    expect shown[2 * spent + 1] == "{11 - spent} exchanges left. She has refused these terms."
  }

  expect shown[20..] == [
    "2 exchanges left",
    "1 exchange left. She has refused these terms.",
    "1 exchange left. Last one! A no may cost you her present offer.",
    "0 exchanges left. Time is up. Sign her offer.",
  ]
}

test "the first talks say that the exchanges last a lifetime" {
  expect open_talks().has_text(css(".parchment"), "Your twelve exchanges must last a lifetime.")
}
