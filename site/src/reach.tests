// Seeing and pressing everything, in windows down to 320 by 150, which is a small laptop's at 400%.
import test_tabs { BrowserTab, css, open_tab }
import ./rules/contract { Contract, Term, Topic }
import ./rules/moves { Move }
import ./steps {
  bargain, click_each, expect_the_bargains_album, game_after, not_done, open_saved, open_talks,
  propose, refused, sign, skip_anniversaries,
}

with test_tabs

fn expect_in_window(tab: BrowserTab, target: Str, width: Int, height: Int) {
  box = tab.bounding_box(target)
  expect box.x > -1.0 and box.x + box.width < F64(width + 1)
  expect box.y > -1.0 and box.y + box.height < F64(height + 1)
}

test "at 320 by 150, every term and mark can be seen and pressed, and the game played to its end" {
  set_time_limit(240s)
  tab = open_talks()
  tab.set_reduced_motion(true)
  tab.resize(320, 150)
  footer = css(".parchment footer")
  for topic in Topic.all {
    parts = Term.all.map(term => ".term-{term.name}") + [".mark"]
    for part in parts {
      target = css(".topic-{topic.name} {part} input")
      tab.click(target)
      expect tab.is_checked(target)
      expect_in_window(tab, target, 320, 150)
      expect not tab.bounding_box(target).overlaps(tab.bounding_box(footer))
    }

    tab.click("Stand firm on {topic.noun}")
  }

  propose(tab, bargain)
  sign(tab)
  skip_anniversaries(tab)
  expect_the_bargains_album(tab)
}

test "on an upright phone or an unzoomed laptop, the footer stays in view among the articles" {
  set_time_limit(120s)
  (width, height) = each((390, 800), (320, 454), (1280, 600))
  tab = open_talks()
  tab.set_reduced_motion(true)
  tab.resize(width, height)
  tab.click("We get sun")
  for target in [css(".topic-shadow .choices"), "Propose these terms"] {
    expect_in_window(tab, target, width, height)
  }
}

// Talks in which she has refused that many proposals, all made with a mark, so the minutes are
// long.
fn refusals(count: Int) -> List<Move> {
  var made: List<Move> = [:begin(7), :mark(:rain, true)]
  for exchange in 0..count {
    made.extend([:redraft(Contract { terms: refused(exchange) }), :propose])
  }

  made + [Move.redraft(Contract.all(:vague))]
}

// Presses the key that many times. Returns how many of them reached a control, which has to show.
fn walk_the_focus(tab: BrowserTab, key: Str, presses: Int, width: Int, height: Int) -> Int {
  focused = css(":is(button, select, input):focus")
  var reached = 0
  for _ in 0..presses {
    tab.press(key)
    if tab.count(focused) == 0 { continue }
    reached += 1
    expect_in_window(tab, focused, width, height)

    // Pointing fails if something else is in the way.
    box = tab.bounding_box(focused)
    for y in [2.0, box.height - 2.0] { tab.point_at(focused, box.width / 2.0, y) }
    expect tab.bounding_box(focused) == box
  }

  reached
}

test "on every screen, in any window, Tab and Shift+Tab never put the focus out of sight" {
  set_time_limit(240s)
  (width, height) = each((320, 150), (320, 390), (390, 800), (1280, 150), (1280, 600))
  year_13 = refusals(1) + [Move.sign] + [Move.turn_page; 7]
  (so_far, presses): (List<Move>, List<Text>) = each(
    ([], []),
    (refusals(4), []),
    (refusals(1), ["Read: Her counteroffer 1"]),
    (refusals(1), ["Sign her offer"]),
    (refusals(1), ["Sign her offer", "Marry with no contract"]),
    (year_13, []),
    (year_13, ["Send for the envoy"]),
    (year_13 + [Move.skip_anniversaries], ["Her secrets"]),
  )
  tab = open_saved(game_after(so_far))
  tab.set_reduced_motion(true)
  tab.resize(width, height)
  click_each(tab, presses)

  // Each round passes every control, and leaves the page once.
  within = if tab.count(css("dialog")) > 0 { "dialog" } else { "body" }
  stops = tab.count(css("{within} :is(button, select, input:not([type=radio]), :checked)")) + 2
  for key in ["tab", "shift+tab"] { expect walk_the_focus(tab, key, stops, width, height) >= 2 }
}

test "nor does the notice that a signing was refused" {
  set_time_limit(120s)
  tab = open_talks()
  tab.set_reduced_motion(true)
  tab.resize(320, 150)
  tab.press_in("Sign her offer", "enter")
  open_tab("/").click("We steer")
  tab.press_in("Sign and seal", "enter")
  expect not tab.bounding_box(css(":focus")).overlaps(tab.bounding_box(css(".toast")))
  expect walk_the_focus(tab, "tab", 4, 320, 150) == 4 and tab.is_visible(not_done)
}

test "nor does Shift+Tab, when the parchment has stuck beside long minutes" {
  set_time_limit(120s)
  tab = open_saved(game_after(refusals(12)))
  tab.set_reduced_motion(true)
  tab.resize(1280, 600)
  tab.click("Stand firm on the helm")
  tab.scroll_by("Stand firm on the helm", 0, 2000)
  expect walk_the_focus(tab, "shift+tab", 6, 1280, 600) == 6
}
