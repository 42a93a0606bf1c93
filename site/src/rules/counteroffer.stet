// How the envoy comes up with her own offers. She amends the player's draft as little as she can,
// and keeps back some of her allowance in the hope of a better bargain.
import ./contract { Contract, Topic }
import ./envoy { Envoy }

// Returns an offer that leaves her `reserve` to spare, or as much as there is. If `is_fudging`, she
// first tries to smooth over a sore clause with vague words.
pub fn counteroffer(envoy: Envoy, draft: Contract, reserve: Size, is_fudging: Bool) -> Contract {
  claim envoy.accepts(result)

  limit = max(0, Int(envoy.allowance) - reserve)
  var offer = if is_fudging { fudged(envoy, draft) } else { draft }
  while envoy.cost(offer) > limit { offer = tightened(envoy, offer, limit) }
  offer
}

fn fudged(envoy: Envoy, draft: Contract) -> Contract {
  choices = Topic.all.map(topic => draft.amended(topic, :vague))
  cheapest(envoy, cheaper_than(draft, envoy, choices)) else draft
}

// Moves one clause Brume's way. That's the mildest move that meets the limit, or if none does, the
// one that comes closest.
fn tightened(envoy: Envoy, draft: Contract, limit: Int) -> Contract {
  proved require envoy.cost(draft) > 0
  claim envoy.cost(result) < envoy.cost(draft)
  claim never panics

  moves = Topic.all.flat_map(topic => [draft.amended(topic, :even), draft.amended(topic, :brume)])
  choices = cheaper_than(draft, envoy, moves)

  // There's always a choice, since taking back her sorest clause saves her something.
  spec sorest = envoy.sorest(draft)
  spec taken_back = draft.amended(sorest, :brume)
  prove envoy.clause_cost(sorest, draft.term(sorest)) > 0
  prove envoy.cost(taken_back) < envoy.cost(draft)
  prove moves.has(taken_back)
  prove choices.has(taken_back)

  enough = choices.filter(choice => envoy.cost(choice) <= limit)
  if enough.max_by(choice => envoy.cost(choice)) is some(mildest) { return mildest }
  cheapest(envoy, choices) else panic("a draft that costs anything has a clause to take back")
}

fn cheaper_than(draft: Contract, envoy: Envoy, choices: [Contract]) -> List<Contract> {
  choices.filter(choice => envoy.cost(choice) < envoy.cost(draft))
}

fn cheapest(envoy: Envoy, choices: [Contract]) -> Contract? {
  choices.min_by(choice => envoy.cost(choice))
}
