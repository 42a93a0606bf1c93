// Standing firm on an article, from the parchment to the deed.
import test_tabs { BrowserTab, css }
import ../rules/contract { Term, Topic }
import ../steps {
  bargain, click_each, copy_from_minutes, expect_deed, marked, minuted, offered, open_talks,
  propose, send_for_envoy, sign, skip_anniversaries, to_leave, to_negotiate_again, toggle_mark,
}

with test_tabs

const bold: [Term; 6] = [:larkmoor, :even, :even, :larkmoor, :even, :even]
const halves = [Term.even; 6]

fn offer(tab: BrowserTab) -> Text { offered(tab).join(", ") }

fn expect_answer(tab: BrowserTab, heading: Str, hint: Str) {
  expect tab.texts(css(".answer h2")) == [heading] and tab.has_text(css(".speech"), hint)
}

test "with nothing marked she takes back the shadow, and so she did in an older save" {
  tab = open_talks()
  if each(false, true) {
    propose(tab, bold)
  } else {
    terms = `{"terms":["larkmoor","even","even","larkmoor","even","even"]}`
    text = """
      \{"stet_version":2,"number":7,"stage":"talks","draft":{terms},"proposals":[{terms}],
      "settlements":[],"is_envoy_back":false,"pages_turned":0}
      """
    tab.store(:local, "game", text)
    tab.reload()
  }

  expect_answer(tab, "Exchange 1 · Refused outright", "the shadow pains me most")
  expect offer(tab)
    == "They ride high, Mostly theirs, Joint heirs, They get sun, Split the bill, Take turns"
  expect marked(tab).is_empty() and minuted(tab, ".marks") == [[]]
}

test "she leaves a marked article alone, and later marks don't change that offer" {
  tab = open_talks()
  toggle_mark(tab, :shadow)
  propose(tab, bold)
  countered = "They ride high, Mostly theirs, Their heirs, We get sun, Split the bill, They steer"
  expect_answer(tab, "Exchange 1 · Refused outright", "the shadow pains me most")
  expect offer(tab) == countered

  for topic in [Topic.shadow, Topic.rain] { toggle_mark(tab, topic) }
  tab.reload()
  expect marked(tab) == [:rain] and tab.is_visible("11 exchanges left")
  expect tab.is_disabled("Propose these terms") and tab.is_visible("She has refused these terms.")
  expect offer(tab) == countered and minuted(tab, ".marks") == [["You stood firm on the shadow."]]

  sign(tab)
  expect_deed(tab, [:brume, :brume, :brume, :larkmoor, :even, :brume])
  skip_anniversaries(tab)
  tab.click("Her secrets")
  expect tab.texts(css(".signings td:not(:has(.tag))")) == ["Wedding contract", "20"]
}

test "two articles can be marked but not a third, and the marks outlast copying" {
  tab = open_talks()
  toggle_mark(tab, :altitude)
  expect tab.count(css(".mark small")) == 0
  toggle_mark(tab, :shadow)
  expect Topic.all.filter(topic => not tab.is_disabled("Stand firm on {topic.noun}"))
    == [:altitude, :shadow]
  expect tab.texts(css(".topic-rain .mark small")) == ["Two at most. Release one."]

  propose(tab, bold)
  expect offer(tab) == "We ride high, Mostly theirs, Their heirs, We get sun, We pay, They steer"
  if each(true, false) {
    tab.click("Copy to draft")
  } else {
    copy_from_minutes(tab, "Her counteroffer 1")
  }

  expect marked(tab) == [:altitude, :shadow]
  propose(tab, bargain)
  expect tab.texts(css(".answer h2")) == ["Exchange 2 · Accepted, just"]
  both = "You stood firm on altitude and the shadow."
  expect minuted(tab, ".marks") == [[both], [both]]
}

test "she suggests vague words only on an unmarked article" {
  (topic, countered): (Topic, Text) = each(
    (:rain, "Level, Half each, Their heirs, Vague, Split the bill, They steer"),
    (:shadow, "Level, Mostly theirs, Their heirs, We get sun, Split the bill, They steer"),
  )
  tab = open_talks()
  propose(tab, halves)
  toggle_mark(tab, topic)
  propose(tab, [:larkmoor, :even, :even, :larkmoor, :even, :brume])
  expect offer(tab) == countered
  expect tab.has_text(css(".speech"), "Need we be so very precise") == (topic == :rain)
}

test "a mark that eats into her reserve costs every other article" {
  tab = open_talks()
  toggle_mark(tab, :rain)
  propose(tab, [:even, :larkmoor, :even, :even, :even, :even])
  expect offer(tab) == "They ride high, Mostly ours, Their heirs, They get sun, We pay, They steer"
}

test "if she can't afford both marked articles, she keeps the cheaper, and says so" {
  tab = open_talks()
  for topic in [Topic.rain, Topic.shadow] { toggle_mark(tab, topic) }

  // The rain costs her 24 and the shadow 16, and she may concede 32.
  propose(tab, [:even, :larkmoor, :even, :larkmoor, :even, :even])
  expect_answer(tab, "Exchange 1 · Refused outright", "the rain pains me most")
  expect tab.has_text(
    css(".speech"),
    "both of your marked articles, so I have had to amend the rain.",
  )
  expect offer(tab)
    == "They ride high, Mostly theirs, Their heirs, We get sun, Split the bill, They steer"
  expect minuted(tab, ".marks") == [
    ["You stood firm on the rain and the shadow. She couldn’t afford both, and amended the rain."],
  ]
}

test "an anniversary's talks start with nothing marked, and new marks leave the deed alone" {
  set_time_limit(120s)
  tab = open_talks()
  propose(tab, halves)
  toggle_mark(tab, :altitude)
  propose(tab, bargain)
  expect tab.count(css(".figure")) == 0
  sign(tab)
  send_for_envoy(tab, 13)
  expect marked(tab).is_empty()
  expect tab.texts(css(".figure b")) == ["+2", "+2", "+2", "−5", "+2", "+2"]

  toggle_mark(tab, :shadow)
  propose(tab, [:larkmoor, :even, :vague, :larkmoor, :even, :brume])
  expect_answer(tab, "Exchange 3 · Refused", "Vague words on inheritance")
  expect offer(tab) == "Level, Mostly theirs, Their heirs, We get sun, Split the bill, They steer"
  expect minuted(tab, ".marks")
    == [[], ["You stood firm on altitude."], ["You stood firm on the shadow."]]
  sign(tab)
  tab.reload()
  expect tab.texts(css(".ledger small")) == ["was We ride high", "was They pay"]
  skip_anniversaries(tab)
  tab.click("The contract")
  expect_deed(tab, bargain)
}

test "nothing is marked when a betrothal begins again" {
  tab = open_talks()
  toggle_mark(tab, :helm)
  sign(tab)
  skip_anniversaries(tab)
  click_each(tab, each(to_negotiate_again, to_leave + ["Receive the envoy"]))
  expect marked(tab).is_empty()
}

test "the keyboard can mark and release, and keeps its place" {
  tab = open_talks()
  tab.focus(css(".topic-rain .term-even input"))
  for key in ["tab", "space"] { tab.press(key) }
  expect marked(tab) == [:rain] and tab.is_focused("Stand firm on the rain")
  tab.press("space")
  expect marked(tab).is_empty() and tab.is_visible("12 exchanges left")
}
