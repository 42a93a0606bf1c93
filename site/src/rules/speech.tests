import ./contract { Contract, Topic }
import ./envoy { Envoy }
import ./samples { marks_on, sample_envoy }

const nouns = ["altitude", "the rain", "inheritance", "the shadow", "the moorings", "the helm"]

fn expect_true_hints(talks: Talks) {
  said = latest(talks)
  exchange = talks.exchanges.last() else panic("nothing was proposed")
  (her, asked) = (talks.envoy, exchange.proposal)
  costs = Topic.all.map(topic => her.clause_cost(topic, asked.term(topic)))
  var complaints = 0
  for i, topic in Topic.all {
    if said.contains("What you ask on {nouns[i]} pains me most.") {
      complaints += 1
      expect costs.all(cost => cost <= costs[i])
    }

    if said.contains("Vague words on {nouns[i]} are as bad to me as giving in.") {
      complaints += 1
      expect asked.term(topic) == :vague and costs[i] == her.clause_cost(topic, :larkmoor)
    }

    if said.contains("I have had to amend {nouns[i]}.") {
      expect exchange.marks.has(topic) and exchange.offer.term(topic) != asked.term(topic)
    }

    if said.contains("Need we be so very precise about {nouns[i]}?") {
      expect exchange.offer.term(topic) == :vague and asked.term(topic) != :vague
    }
  }

  expect complaints == if her.accepts(asked) { 0 } else { 1 }
}

test "every refusal has a hint, and every hint is true" (
  her: Envoy,
  proposals: List<(Contract, List<Topic>)>,
) {
  var held = Talks(her)
  for (proposal, marked) in proposals {
    _ = held.propose(proposal, marks: marks_on(marked))
    expect_true_hints(held)
  }
}

// Words by which a player tells how near a proposal came.
table signs(reaction: Reaction) -> List<Text> {
  :eager     => ["consents", "Agreed", "generous"]
  :grudging  => ["I can sign", "Very well", "Yes, just"]
  :tempted   => ["halfway to the ink", "So very nearly", "A feather less"]
  :cool      => ["some way apart", "I think not", "but no"]
  :affronted => ["walk home", "a siege", "the wind got at"]
}

test "in every exchange, her words match her answer" {
  // Halves cost her 42, so these allowances give each of the five reactions.
  allowance: u8 = each(47, 42, 41, 36, 23)
  var held = Talks(sample_envoy(allowance))
  for number in 1..=12 {
    reaction = held.propose(Contract.all(:even)) else panic("she didn't answer")
    said = latest(held)
    expect Reaction.all.filter(it => signs(it).any(sign => said.contains(sign))) == [reaction]
    expect said.contains("run out of sky") == (number == 12)
  }
}
