// What holds on every screen: its questions, its tooltips, and that no click breaks it.
import test_tabs { css, open_tab, wait }
import ./steps {
  bargain, click_each, leave_betrothal, mended, negotiate_again, open_album, open_talks,
  open_wedding, propose, to_elope, to_sign, to_skip_anniversaries, tour, turn_to,
}

with test_tabs

test "a game in progress is left only if the player confirms it" {
  tab = open_talks()
  tab.click("Propose these terms")
  tab.click("New betrothal")
  tab.click("Cancel")
  expect tab.count(css(".verdict")) == 1
  leave_betrothal(tab)
  tab.click("Receive the envoy")
  expect tab.is_visible("12 exchanges left")
}

test "a finished betrothal can be negotiated again from the start" {
  tab = open_album(bargain)
  tab.click("Negotiate again")
  tab.click("Cancel")
  expect tab.is_visible("A Weathered Peace")
  negotiate_again(tab)
  expect tab.is_visible("Betrothal no. 7") and tab.is_visible("12 exchanges left")
}

test "each question says what will be lost, and a no changes nothing" {
  set_time_limit(120s)
  to_album = to_sign + to_skip_anniversaries
  (steps, button, question, loss): (List<Text>, Text, Text, Text) = each(
    (to_album, "Negotiate again", "Turn back the years?", "This album will be lost."),
    (
      to_album,
      "New betrothal",
      "Leave this betrothal?",
      "Its talks, its contract and its album will be lost.",
    ),
    (
      to_sign,
      "Skip to the album",
      "Skip to the album?",
      "Things will stand as they are, and your chance to bargain at any anniversary that’s left will be lost.",
    ),
    ([], "New betrothal", "Leave this betrothal?", "Its talks and its album will be lost."),
    (to_elope, "New betrothal", "Leave this betrothal?", "Its talks and its album will be lost."),
    (
      ["Sign her offer"],
      "Marry with no contract",
      "Tear up her offer?",
      "All six articles will be left out, and open to any reading.",
    ),
  )
  tab = open_talks()
  tab.click("Propose these terms")
  tab.click("We steer")
  click_each(tab, steps)
  (saved, shown) = (tab.stored(:local, "game"), tab.screen())
  tab.click(button)
  expect tab.is_visible(question) and tab.is_visible(loss)
  if each(true, false) { tab.click("Cancel") } else { tab.press("escape") }
  expect tab.stored(:local, "game") == saved and tab.screen() == shown
}

// The album's tests check that what the dots say is also written out.
test "the keyboard can reach every tooltip but those on the chart's dots" {
  tab = open_tab("/")
  for step in tour {
    tab.click(step)
    expect tab.count(css("[data-tip]:not(button)")) == tab.count(css(".chart circle[data-tip]"))
  }
}

test "clicking at random breaks nothing" {
  set_time_limit(480s)
  open_talks().run_random_steps(150)
}

test "clicking at random from an anniversary's talks breaks nothing" {
  set_time_limit(480s)
  tab = open_wedding(bargain)
  turn_to(tab, 13)
  tab.click("Send for the envoy")
  propose(tab, mended)
  tab.run_random_steps(80)
}

test "a yes still counts if Play has only turned pages since the question" {
  tab = open_wedding(bargain)
  click_each(tab, ["Play", "New betrothal"])
  wait(each(15s, 5m))
  expect not tab.is_visible("With a Slight Bump")
  tab.click("Leave it")
  expect tab.is_visible("Receive the envoy")
}
