// Seeing and pressing everything, in windows down to 320 by 150, which is a small laptop's at 400%.
import test_tabs { BrowserTab, css }
import ./rules/contract { Term, Topic }
import ./steps { bargain, expect_the_bargains_album, open_talks, propose, sign, skip_anniversaries }

with test_tabs

fn expect_in_window(tab: BrowserTab, target: Str, width: Int, height: Int) {
  box = tab.bounding_box(target)
  expect box.x > -1.0 and box.x + box.width < F64(width + 1)
  expect box.y > -1.0 and box.y + box.height < F64(height + 1)
}

test "at 320 by 150, every term and mark can be seen and pressed, and the game played to its end" {
  set_time_limit(240s)
  tab = open_talks()
  tab.set_reduced_motion(true)
  tab.resize(320, 150)
  footer = css(".parchment footer")
  for topic in Topic.all {
    parts = Term.all.map(term => ".term-{term.name}") + [".mark"]
    for part in parts {
      target = css(".topic-{topic.name} {part} input")
      tab.click(target)
      expect tab.is_checked(target)
      expect_in_window(tab, target, 320, 150)
      expect not tab.bounding_box(target).overlaps(tab.bounding_box(footer))
    }

    tab.click("Stand firm on {topic.noun}")
  }

  propose(tab, bargain)
  sign(tab)
  skip_anniversaries(tab)
  expect_the_bargains_album(tab)
}

test "on an upright phone or an unzoomed laptop, the footer stays in view among the articles" {
  set_time_limit(120s)
  (width, height) = each((390, 800), (320, 454), (1280, 600))
  tab = open_talks()
  tab.set_reduced_motion(true)
  tab.resize(width, height)
  tab.click("We get sun")
  for target in [css(".topic-shadow .choices"), "Propose these terms"] {
    expect_in_window(tab, target, width, height)
  }
}
