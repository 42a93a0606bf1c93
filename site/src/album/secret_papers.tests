import random
import test_tabs { BrowserTab, css }
import ../rules/betrothal { Number }
import ../rules/contract { Contract, Term }
import ../rules/game { Game }
import ../rules/samples { propose_at_random }
import ../steps {
  bargain, click_each, elope, open_album_with_codicils, open_saved, open_talks, propose,
  send_for_envoy, sign, skip_anniversaries,
}

with test_tabs

fn sign_and_open_papers(tab: BrowserTab) {
  sign(tab)
  skip_anniversaries(tab)
  tab.click("Her secrets")
}

// Works out a cost as a player would, from nothing but what her papers show.
fn cost_by_the_papers(tab: BrowserTab, terms: [Term; 6]) -> Int {
  nouns = ["altitude", "the rain", "inheritance", "the shadow", "the moorings", "the helm"]
  var total = 0
  for row, term in terms {
    factor = match term {
      :larkmoor => 4
      :even => 2
      :vague if tab.texts(css(".orders b"))[0] == nouns[row] => 4
      :vague | :missing => 1
      :brume => 0
    }

    total += factor * tab.count(css("tr:nth-child({row + 1}) .term-brume .lit"))
  }

  total
}

test "her papers account for every answer that she gave" {
  tab = open_talks()
  tab.click("Propose these terms")
  propose(tab, [:vague, :brume, :vague, :larkmoor, :even, :brume])
  propose(tab, [:even, :brume, :vague, :larkmoor, :missing, :brume])
  sign_and_open_papers(tab)
  expect tab.texts(css(".orders b")) == ["inheritance", "32"]
  expect tab.texts(css(".orders")) == [
    "“Murk: for each article, multiply how much we care by 4 if they get their way, by 2 if it is halved, and by 1 if it is vague or left out. But vague words on inheritance count as 4. Sign anything that comes to 32 or less. Then eat this.”",
  ]
  made = "Before the wedding"
  expect tab.texts(css(".judgments td:not(:has(.tag))")) == [
    "1",
    "Refused",
    made,
    "42",
    "2",
    "Refused, narrowly",
    made,
    "33",
    "3",
    "Accepted, just",
    made,
    "32",
  ]
  expect tab.texts(css(".priorities td:last-child")) == ["2", "0", "12", "16", "2", "0"]
  expect tab.texts(css(".priorities tr:first-child td"))[3..5] == ["We ride high", "Level"]
  pips = List.filled_by(6, row => tab.count(css("tr:nth-child({row + 1}) .term-brume .lit")))
  expect pips == [1, 6, 3, 4, 2, 5]
  ours = List.filled_by(6, row => tab.count(css("tr:nth-child({row + 1}) td:nth-child(2) .lit")))
  expect ours == [4, 5, 2, 6, 3, 1]
}

test "the papers say so if nothing was proposed" {
  tab = open_talks()
  sign_and_open_papers(tab)
  expect tab.is_visible("You never proposed anything.")
}

test "in other betrothals too, a player can work out her answers from her papers" {
  set_time_limit(120s)
  tab = open_talks(each(1, 2026, 9999))
  packages: List<[Term; 6]> = [
    [:larkmoor, :brume, :larkmoor, :brume, :brume, :larkmoor],
    [:larkmoor, :even, :brume, :larkmoor, :even, :brume],
    [:brume, :vague, :vague, :vague, :even, :missing],
    [:larkmoor, :larkmoor, :larkmoor, :brume, :vague, :brume],
    [:larkmoor, :brume, :brume, :larkmoor, :larkmoor, :brume],
  ]
  var answers = List<Text>()
  for terms in packages {
    propose(tab, terms)
    answers.push(tab.texts(css(".answer h2 b"))[0])
  }

  sign_and_open_papers(tab)
  allowance = tab.texts(css(".orders b"))[1].to_int() else panic("her limit isn't a number")
  expect tab.texts(css(".judgments td:nth-child(2)")) == answers
  for i, terms in packages {
    cost = cost_by_the_papers(tab, terms)
    expect answers[i].starts_with("Accepted") == (cost <= allowance)
    expect tab.texts(css(".judgments td:last-child"))[i] == "{cost}"
  }
}

test "her papers say what was in a proposal that she refused" {
  tab = open_talks()
  propose(tab, [:even, :larkmoor, :even, :even, :even, :even])
  sign_and_open_papers(tab)
  expect tab.has_text(css(".judgments"), "Mostly ours")
}

fn proposal_by_the_papers(tab: BrowserTab, row: Int) -> Contract {
  tags = tab.texts(css(".judgments tbody tr:nth-child({row + 1}) .tag"))
  expect tags.size == 6
  var proposal = Contract.all(:even)
  for i, topic in Topic.all {
    term = Term.all.first_where(it => tags[i] == "{topic.title}: {gist(topic, it)}")
    proposal = proposal.amended(topic, term else panic("a tag names no term"))
  }

  proposal
}

test "after any talks, her papers alone are enough to check every answer" {
  set_time_limit(120s)

  // An album is slow to draw, so this draws a few long talks in place of many short ones.
  number: Number = each(1..=6)
  var played = Game(number), rng = random.new(number)
  propose_at_random(edit played, edit rng, 12)
  played.wed(is_signed: true)
  played.skip_anniversaries()
  tab = open_saved(played)
  tab.click("Her secrets")

  allowance = tab.texts(css(".orders b"))[1].to_int() else panic("her limit isn't a number")
  answers = tab.texts(css(".judgments td:nth-child(2)"))
  costs = tab.texts(css(".judgments td:last-child"))
  proposals = List.filled_by(answers.size, row => proposal_by_the_papers(tab, row))
  expect proposals == played.proposals.map(made => made.package)
  for row, proposal in proposals {
    cost = cost_by_the_papers(tab, proposal.terms)
    expect costs[row] == "{cost}" and answers[row].starts_with("Accepted") == (cost <= allowance)
  }
}

test "her papers say when each proposal was made, and what each version cost her" {
  set_time_limit(120s)
  tab = open_album_with_codicils()
  tab.click("Her secrets")
  expect tab.texts(css(".judgments td:nth-child(3)"))
    == ["Before the wedding", "Year 13", "Year 26"]
  expect tab.texts(css(".signings td:not(:has(.tag))"))
    == ["Wedding contract", "24", "Codicil of year 13", "32", "Codicil of year 26", "30"]
  expect tab.texts(css(".priorities th"))[4] == "As first signed"
}

test "a proposal is dated even if none came before it, and it was never signed" {
  tab = open_talks()
  elope(tab)
  send_for_envoy(tab, 13)
  sign(tab)
  send_for_envoy(tab, 26)
  propose(tab, bargain)
  click_each(tab, ["Let things stand", "Skip to the album", "Her secrets"])
  expect tab.texts(css(".judgments td:nth-child(3)")) == ["Year 26"]
  expect tab.texts(css(".signings td:not(:has(.tag))")) == ["Contract of year 13", "14"]
  expect tab.texts(css(".priorities td:last-child")) == ["2", "0", "0", "8", "4", "0"]
}

test "her papers can be sorted, and each row keeps its own figures and terms" {
  tab = open_talks()
  (halves, ours) = ([Term.even; 6], [Term.larkmoor; 6])
  for terms in [halves, ours, bargain] { propose(tab, terms) }
  sign_and_open_papers(tab)

  tab.click(css(".priorities th button", text: "Brume cared"))
  expect tab.texts(css(".priorities td:first-child"))
    == ["Altitude", "Moorings", "Inheritance", "Shadow", "Helm", "Rain"]
  expect tab.texts(css(".priorities td:last-child")) == ["4", "8", "0", "16", "0", "0"]

  tab.click(css(".judgments th button", text: "Cost to her"))
  expect tab.texts(css(".judgments td:first-child")) == ["3", "1", "2"]
  expect tab.texts(css(".judgments td:last-child")) == ["28", "42", "84"]
  expect List.filled_by(3, row => proposal_by_the_papers(tab, row).terms) == [bargain, halves, ours]
}
