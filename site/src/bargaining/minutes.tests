import random
import test_tabs { css, open_blank_tab }
import ../rules/contract { Term }
import ../rules/game { Game }
import ../rules/samples { propose_at_random, random_package }
import ../steps {
  bargain, begin, copy_from_minutes, draft, drafted, marked, minuted, open_saved, open_talks,
  propose, toggle_mark,
}

with test_tabs

test "a deal that was passed over can be fetched from the minutes, and she takes it again" {
  tab = open_talks()
  propose(tab, [:larkmoor, :brume, :brume, :even, :larkmoor, :brume])
  propose(tab, [Term.larkmoor; 6])
  copy_from_minutes(tab, "Your proposal 1")
  tab.click("Propose these terms")
  copy_from_minutes(tab, "Her counteroffer 2")
  tab.click("Propose these terms")
  expect tab.texts(css(".count")) == ["4", "3", "2", "1"]
  expect tab.texts(css(".verdict"))
    == ["Accepted gladly", "Accepted gladly", "Refused outright", "Accepted gladly"]
}

test "a refusal is recorded with both packages" {
  tab = open_talks()
  tab.click("Propose these terms")
  expect tab.count(css(".package:first-of-type .term-even")) == 6
  expect tab.count(css(".package:last-of-type .term-brume")) == 2
  tip = tab.attribute("Read: Her counteroffer 1", "data-tip") else ""
  expect tip.contains("Altitude: Level. Rain: Mostly theirs. Inheritance: Joint heirs.")
}

test "on a phone, a counteroffer is read at no cost, and then copied, by touch or by keyboard" {
  set_time_limit(120s)
  tab = open_blank_tab()
  tab.add_touch_screen()
  tab.resize(390, 800)
  tab.visit("/")
  begin(tab, 7)
  for terms in [[Term.larkmoor; 6], bargain] { propose(tab, terms) }
  draft(tab, [Term.vague; 6])
  toggle_mark(tab, :rain)
  saved = tab.stored(:local, "game")

  is_by_touch = each(true, false)
  package = css(".minutes li:last-child .package:last-of-type")
  if is_by_touch {
    tab.tap(package)
  } else {
    while not tab.is_focused(package) { tab.press("tab") }
    tab.press("enter")
  }

  expect drafted(tab) == ["Vague"; 6] and tab.stored(:local, "game") == saved
  countered: List<Text> = [
    "They ride high", "Mostly theirs", "Our heirs", "They get sun", "They pay", "They steer",
  ]
  expect tab.texts(css("dialog h2")) == ["Her counteroffer 1"]
  expect tab.texts(css("dialog dt")) == Topic.all.map(topic => "{topic.title}")
  expect tab.texts(css("dialog dd")) == countered
  box = tab.bounding_box(css("dialog"))
  expect box.x >= 0.0 and box.x + box.width <= 390.0
  for part in ["html", "dialog"] { expect not tab.overflows_horizontally(css(part)) }

  copier = css("dialog button", text: "Copy to draft")
  if is_by_touch {
    tab.tap(copier)
  } else {
    for key in ["tab", "enter"] { tab.press(key) }
    expect tab.is_focused(package)
  }

  expect tab.count(css("dialog")) == 0 and drafted(tab) == countered
  expect marked(tab) == [:rain] and tab.is_visible("10 exchanges left")
}

test "however anything in the minutes is pressed, it's read out and the game stays as it was" {
  set_time_limit(120s)
  (number, way) =
    each((1, "click"), (7, "double click"), (14, "tap"), (99, "enter"), (2026, "space"))
  var played = Game(number), rng = random.new(number)
  played.mark(Topic.all[rng.below(6)], true)
  propose_at_random(edit played, edit rng, 12)
  played.redraft(random_package(edit rng))
  tab = open_saved(played)
  (saved, shown) = (tab.stored(:local, "game"), tab.screen())
  var pressed = 0
  for i, exchange in played.talks().exchanges {
    var packages: List<(Text, Contract)> = [("Your proposal {i + 1}", exchange.proposal)]
    if not exchange.reaction.is_yes { packages.push(("Her counteroffer {i + 1}", exchange.offer)) }
    for column, (name, package) in packages {
      button = css(".minutes li:nth-last-child({i + 1}) button:nth-of-type({column + 1})")
      match way {
        "click" => tab.click(button)
        "double click" => tab.double_click(button)
        "tap" => tab.tap(button)
        else => {
          tab.press_in(button, way)
          tab.press(way)
        }
      }

      pressed += 1
      expect tab.stored(:local, "game") == saved
      if way == "double click" and tab.count(css("dialog")) == 0 { tab.click(button) }
      expect tab.texts(css("dialog h2")) == [name]
      expect tab.texts(css("dialog dd"))
        == Topic.all.map(topic => "{gist(topic, package.term(topic))}")
      if i % 2 == 0 { tab.click("Close") } else { tab.press("escape") }
      expect tab.stored(:local, "game") == saved and tab.count(css("dialog")) == 0
    }
  }

  expect pressed == tab.count(css(".minutes button")) and tab.screen() == shown
}

test "each refusal keeps its hint, and an acceptance has none" {
  tab = open_talks()
  propose(tab, [Term.even; 6])

  // The shadow costs her 16 here, and inheritance only 12.
  propose(tab, [:larkmoor, :even, :vague, :larkmoor, :even, :brume])
  propose(tab, bargain)
  if each(false, true) { tab.reload() }
  expect tab.texts(css(".verdict")) == ["Accepted, just", "Refused", "Refused"]
  expect minuted(tab, ".hint") == [
    ["She said that the rain pained her most."],
    ["To her, vague words on inheritance are as bad as giving in."],
    [],
  ]
  expect not tab.has_text(css(".minutes"), "shadow")
}

// What a clerk would write down from her speech alone.
fn hints_heard(speech: Str) -> List<Text> {
  var heard = List<Text>()
  for topic in Topic.all {
    if speech.contains("on {topic.noun} pains me most") {
      heard.push("She said that {topic.noun} pained her most.")
    }

    if speech.contains("Vague words on {topic.noun} are as bad") {
      heard.push("To her, vague words on {topic.noun} are as bad as giving in.")
    }
  }

  heard
}

test "after every exchange of any talks, the minutes have just the hints that she spoke" {
  set_time_limit(120s)
  number = each(1, 7, 2026)
  tab = open_talks(number)
  var heard = List<List<Text>>(), rng = random.new(number)
  for _ in 0..12 {
    propose(tab, random_package(edit rng).terms)
    heard.push(hints_heard(tab.texts(css(".speech"))[0]))
    expect minuted(tab, ".hint") == heard
  }

  expect heard.sum(it => it.size) == tab.count(css(".verdict:not(.yes)"))
  tab.reload()
  expect minuted(tab, ".hint") == heard
}
