import test_tabs { css }
import ../steps { open_talks, propose }

with test_tabs

test "her papers account for every answer that she gave" {
  tab = open_talks()
  tab.click("Propose these terms")
  propose(tab, [:vague, :brume, :vague, :larkmoor, :even, :brume])
  propose(tab, [:even, :brume, :vague, :larkmoor, :missing, :brume])
  for step in ["Sign her offer", "Sign and seal", "Skip to the album", "Her secrets"] {
    tab.click(step)
  }

  expect tab.texts(css(".orders b")) == ["inheritance", "32"]
  expect tab.texts(css(".judgments td"))
    == ["1", "Refused", "42", "2", "Refused, narrowly", "33", "3", "Accepted, just", "32"]
  expect tab.texts(css(".priorities td:last-child")) == ["2", "0", "12", "16", "2", "0"]
  expect tab.texts(css(".priorities tr:first-child td"))[3..5] == ["We ride high", "Level"]
  pips = List.filled_by(6, row => tab.count(css("tr:nth-child({row + 1}) .term-brume .lit")))
  expect pips == [1, 6, 3, 4, 2, 5]
  ours = List.filled_by(6, row => tab.count(css("tr:nth-child({row + 1}) td:nth-child(2) .lit")))
  expect ours == [4, 5, 2, 6, 3, 1]
}

test "the papers say so if nothing was proposed" {
  tab = open_talks()
  for step in ["Sign her offer", "Sign and seal", "Skip to the album", "Her secrets"] {
    tab.click(step)
  }

  expect tab.is_visible("You never proposed anything.")
}
