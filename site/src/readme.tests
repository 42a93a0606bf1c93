import test_tabs { css }
import ./steps { click_each, drafted, open_talks, sign, skip_anniversaries, turn_to }

with test_tabs

test "the worked game in README.md goes just as it's shown" {
  set_time_limit(120s)
  tab = open_talks(7)
  expect tab.has_text(css(".favor"), "Favor 42.") and tab.texts(css(".favor b")) == ["displeased"]

  tab.click("Propose these terms")
  expect tab.texts(css(".answer h2 b")) == ["Refused"]
  expect tab.has_text(css(".speech"), "What you ask on the rain pains me most.")
  expect tab.texts(css(".amendments .tag")) == ["Rain: Mostly theirs", "Helm: They steer"]

  chosen: List<Text> = [
    "We ride high", "Mostly theirs", "Their heirs", "We get sun", "They pay", "They steer",
  ]
  for term in chosen { tab.click(css(".choice span", text: term)) }
  expect drafted(tab) == chosen
  expect tab.has_text(css(".favor"), "Favor 52.") and tab.texts(css(".favor b")) == ["delighted"]
  tab.click("Propose these terms")
  expect tab.texts(css(".answer h2 b")) == ["Accepted, just"]

  sign(tab)
  turn_to(tab, 8)
  expect tab.texts(css(".story h2, figcaption, .stamp"))
    == ["The New Spires", "Article IV, Shadow", "Quarrel −5"]

  turn_to(tab, 13)
  expect tab.is_visible("The bond stands at 65") and tab.is_visible("10 exchanges left")
  click_each(tab, ["Send for the envoy", "Swap at noon", "Propose these terms"])
  expect tab.texts(css(".answer h2 b")) == ["Accepted gladly"]
  sign(tab)

  skip_anniversaries(tab)
  expect tab.texts(css(".finale h2, .tally dd")) == ["One Country", "15", "3", "78"]
  expect tab.texts(css(".epitaph"))
    == ["The contract left your Queen content. A very good pear is named after you."]
}
