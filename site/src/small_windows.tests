// Seeing and pressing everything, in windows down to 320 by 150, which is a small laptop's at 400%.
import test_tabs { BrowserTab, css, open_tab }
import ./rules/contract { Contract, Term, Topic }
import ./rules/moves { Move }
import ./steps {
  bargain, click_each, elope, expect_the_bargains_album, game_after, mended, not_done, open_saved,
  open_talks, open_wedding, propose, refused, send_for_envoy, sign, skip_anniversaries, struck,
  toggle_mark, tour, turn_to, waste_exchanges,
}

with test_tabs

test "every screen fits a phone" {
  set_time_limit(120s)
  tab = open_tab("/")
  tab.resize(360, 740)
  for step in tour {
    tab.click(step)
    expect not tab.overflows_horizontally(css("html"))
  }
}

test "on a small phone, each screen of the anniversaries fits, and opens at its top" {
  set_time_limit(240s)
  tab = open_talks()
  tab.set_reduced_motion(true)
  tab.resize(320, 400)
  elope(tab)
  for (anniversary, terms) in [(13, mended), (26, struck)] {
    turn_to(tab, anniversary)
    expect_fits_from_the_top(tab)
    tab.click("Send for the envoy")
    expect_fits_from_the_top(tab)
    propose(tab, terms)
    sign(tab)
    expect_fits_from_the_top(tab)
    expect not tab.overflows_horizontally(css(".ledger"))
  }

  for step in ["Skip to the album", "The contract", "Her secrets"] {
    tab.click(step)
    expect not tab.overflows_horizontally(css("html"))
  }
}

fn expect_fits_from_the_top(tab: BrowserTab) {
  expect not tab.overflows_horizontally(css("html")) and tab.bounding_box(css("h1")).y >= 0.0

  // Nothing pushes a sheet, or what's written on it, into its right margin.
  for box in tab.bounding_boxes(css(".paper, .page")) { expect box.x + box.width <= 321.0 - box.x }
}

test "in a short window, every screen and every dialog opens at its top" {
  set_time_limit(120s)
  (width, height) = each((375, 553), (844, 340), (1200, 400))
  tab = open_tab("/")
  tab.set_reduced_motion(true)
  tab.resize(width, height)
  for step in tour {
    tab.click(step)
    if step == "Propose these terms" or step == "Her secrets" { continue }  // These open nothing.
    heading = if tab.count(css("dialog")) > 0 { "dialog h2" } else { "h1" }
    expect tab.bounding_box(css(heading)).y >= 0.0
  }
}

test "on a small phone, the offer to be signed opens at its first article" {
  tab = open_talks()
  tab.resize(375, 553)
  tab.click("Sign her offer")
  expect tab.bounding_box(css(".deed div:first-child")).y >= 0.0
}

test "on a small phone, the longer kind of hint fits beneath its packages" {
  set_time_limit(120s)
  tab = open_talks()
  tab.resize(320, 740)
  propose(tab, [:larkmoor, :larkmoor, :vague, :larkmoor, :even, :brume])
  hint = tab.bounding_box(css(".hint"))
  for package in tab.bounding_boxes(css(".package")) { expect package.y + package.height <= hint.y }
  for part in ["html", ".minutes", ".hint"] { expect not tab.overflows_horizontally(css(part)) }
}

test "on a small phone, the marks, the ledger's figures and the minutes all fit" {
  set_time_limit(120s)
  tab = open_wedding(bargain)
  tab.resize(320, 740)
  send_for_envoy(tab, 13)
  for topic in [Topic.rain, Topic.inheritance] { toggle_mark(tab, topic) }
  propose(tab, [Term.larkmoor; 6])
  expect tab.has_text(css(".marks"), "She couldn’t afford both")
  for part in ["html", ".minutes", ".marks", ".topic-inheritance", ".topic-moorings"] {
    expect not tab.overflows_horizontally(css(part))
  }
}

test "in a laptop's window, the last mark scrolls clear of the footer beside long minutes" {
  set_time_limit(120s)
  tab = open_talks()
  tab.set_reduced_motion(true)
  tab.resize(1280, 720)
  toggle_mark(tab, :rain)
  waste_exchanges(tab, 12)
  tab.scroll_by(css(".window"), 0, 300)
  mark = tab.bounding_box(css(".topic-helm .mark"))
  expect mark.y + mark.height <= tab.bounding_box(css(".parchment footer")).y
}

fn expect_in_window(tab: BrowserTab, target: Str, width: Int, height: Int) {
  box = tab.bounding_box(target)
  expect box.x > -1.0 and box.x + box.width < F64(width + 1)
  expect box.y > -1.0 and box.y + box.height < F64(height + 1)
}

test "at 320 by 150, every term and mark can be seen and pressed, and the game played to its end" {
  set_time_limit(240s)
  tab = open_talks()
  tab.set_reduced_motion(true)
  tab.resize(320, 150)
  footer = css(".parchment footer")
  for topic in Topic.all {
    parts = Term.all.map(term => ".term-{term.name}") + [".mark"]
    for part in parts {
      target = css(".topic-{topic.name} {part} input")
      tab.click(target)
      expect tab.is_checked(target)
      expect_in_window(tab, target, 320, 150)
      expect not tab.bounding_box(target).overlaps(tab.bounding_box(footer))
    }

    tab.click("Stand firm on {topic.noun}")
  }

  propose(tab, bargain)
  sign(tab)
  skip_anniversaries(tab)
  expect_the_bargains_album(tab)
}

test "on an upright phone or an unzoomed laptop, the footer stays in view among the articles" {
  set_time_limit(120s)
  (width, height) = each((390, 800), (320, 454), (1280, 600))
  tab = open_talks()
  tab.set_reduced_motion(true)
  tab.resize(width, height)
  tab.click("We get sun")
  for target in [css(".topic-shadow .choices"), "Propose these terms"] {
    expect_in_window(tab, target, width, height)
  }
}

// Talks in which she has refused that many proposals, all made with a mark, so the minutes are
// long.
fn refusals(count: Int) -> List<Move> {
  var made: List<Move> = [:begin(7), :mark(:rain, true)]
  for exchange in 0..count {
    made.extend([:redraft(Contract { terms: refused(exchange) }), :propose])
  }

  made + [Move.redraft(Contract.all(:vague))]
}

// Presses the key that many times. Returns how many of them reached a control, which has to show.
fn walk_the_focus(tab: BrowserTab, key: Str, presses: Int, width: Int, height: Int) -> Int {
  focused = css(":is(button, select, input):focus")
  var reached = 0
  for _ in 0..presses {
    tab.press(key)
    if tab.count(focused) == 0 { continue }
    reached += 1
    expect_in_window(tab, focused, width, height)

    // Pointing fails if something else is in the way.
    box = tab.bounding_box(focused)
    for y in [2.0, box.height - 2.0] { tab.point_at(focused, box.width / 2.0, y) }
    expect tab.bounding_box(focused) == box
  }

  reached
}

test "on every screen, in any window, Tab and Shift+Tab never put the focus out of sight" {
  set_time_limit(240s)
  (width, height) = each((320, 150), (320, 390), (390, 800), (1280, 150), (1280, 600))
  year_13 = refusals(1) + [Move.sign] + [Move.turn_page; 7]
  (so_far, presses): (List<Move>, List<Text>) = each(
    ([], []),
    (refusals(4), []),
    (refusals(1), ["Read: Her counteroffer 1"]),
    (refusals(1), ["Sign her offer"]),
    (refusals(1), ["Sign her offer", "Marry with no contract"]),
    (year_13, []),
    (year_13, ["Send for the envoy"]),
    (year_13 + [Move.skip_anniversaries], ["Her secrets"]),
  )
  tab = open_saved(game_after(so_far))
  tab.set_reduced_motion(true)
  tab.resize(width, height)
  click_each(tab, presses)

  // Each round passes every control, and leaves the page once.
  within = if tab.count(css("dialog")) > 0 { "dialog" } else { "body" }
  stops = tab.count(css("{within} :is(button, select, input:not([type=radio]), :checked)")) + 2
  for key in ["tab", "shift+tab"] { expect walk_the_focus(tab, key, stops, width, height) >= 2 }
}

test "the notice that a signing was refused doesn't hide the focus" {
  set_time_limit(120s)
  tab = open_talks()
  tab.set_reduced_motion(true)
  tab.resize(320, 150)
  tab.press_in("Sign her offer", "enter")
  open_tab("/").click("We steer")
  tab.press_in("Sign and seal", "enter")
  expect not tab.bounding_box(css(":focus")).overlaps(tab.bounding_box(css(".toast")))
  expect walk_the_focus(tab, "tab", 4, 320, 150) == 4 and tab.is_visible(not_done)
}

test "Shift+Tab keeps the focus in sight when the parchment has stuck beside long minutes" {
  set_time_limit(120s)
  tab = open_saved(game_after(refusals(12)))
  tab.set_reduced_motion(true)
  tab.resize(1280, 600)
  tab.click("Stand firm on the helm")
  tab.scroll_by("Stand firm on the helm", 0, 2000)
  expect walk_the_focus(tab, "shift+tab", 6, 1280, 600) == 6
}
