import ./betrothal { Betrothal }
import ./game { Game }
import ./samples { tells_of_a_contract }

test "each epitaph goes with its own mood and ending" {
  // Each row runs from a golden ending to an undocking.
  (mood, signs): (Mood, List<Text>) = each(
    (:delighted, ["on each island", "duke", "not been mentioned since", "a kind of fog"]),
    (:content, ["pear", "pension", "legal profession", "seemed a good idea"]),
    (:displeased, ["never forgave you", "it is on Brume", "distant cloud", "the other one"]),
  )
  for i, ending in Ending.all { expect epitaph(mood, ending).contains(signs[i]) }
}

// Two epitaphs do tell of one, and are safe only because no elopement earns them.
test "in no betrothal do an elopement's stories or its verdict tell of a contract" {
  set_time_limit(120s)
  var told = Set<Text>()
  for number in 1..=9999 {
    var eloped = Game(number)
    eloped.wed(is_signed: false)
    life = eloped.marriage()
    her = Betrothal(number).queen
    (mood, ending) = (her.mood_at(life.favor(her)), life.ending())
    told.add("{title(ending)} {closing(ending)} {epitaph(mood, ending)}")
    for episode in life.episodes {
      incident = episode.dispute.event.incident
      argued = episode.dispute.readings else panic("an elopement's dispute has no readings")
      told.add("{incident.title} {incident.trouble} {episode.dispute.outcome()}")
      told.add("{argued.larkmoor} {argued.brume}")
    }
  }

  for words in told { expect not tells_of_a_contract(words) }
  expect tells_of_a_contract(epitaph(:delighted, :weathered))
}
