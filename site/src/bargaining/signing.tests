import test_tabs { css }
import ../steps { draft, open_talks, refused, sign }

with test_tabs

test "what's signed is her offer, whatever the draft says" {
  tab = open_talks()
  tab.click("We ride high")
  tab.click("Sign her offer")
  expect tab.texts(css(".caution"))
    == ["This is her offer, and not your draft. Your Queen will be displeased."]
  shown = tab.texts(css(".deed dd"))
  expect shown[0] == "The islands shall ride level, doorstep to doorstep, and rise and sink as one."
  tab.click("Sign and seal")
  expect tab.is_visible("With a Slight Bump")
  expect tab.texts(css(".deed dd")) == shown
}

test "the player can back out of signing, and of tearing the offer up" {
  tab = open_talks()
  tab.click("Sign her offer")
  tab.click("Marry with no contract")
  tab.click("Cancel")
  tab.click("Not yet")
  expect tab.count(css(".deed")) == 0 and tab.is_visible("12 exchanges left")
}

test "after twelve exchanges there is only her last offer to sign" {
  tab = open_talks()
  for exchange in 0..12 {
    draft(tab, refused(exchange))
    expect tab.is_visible("Last one! A no may cost you her present offer.") == (exchange == 11)
    tab.click("Propose these terms")
  }

  tab.click("We steer")
  expect tab.is_disabled("Propose these terms")
  expect tab.has_text(css(".speech"), "we have run out of sky")
  sign(tab)
  expect tab.is_visible("With a Slight Bump")
}

test "a second Enter doesn't sign, and Tab reaches the button that does" {
  tab = open_talks()
  tab.press_in("Sign her offer", "enter")
  tab.press("enter")
  expect tab.texts(css("dialog h2")) == ["Read it before you sign"]
  for key in ["tab", "tab", "tab", "enter"] { tab.press(key) }
  expect tab.is_visible("With a Slight Bump")
}
