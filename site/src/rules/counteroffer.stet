// How the envoy comes up with her own offers. She amends the player's draft as little as she can,
// and keeps back some of her allowance in the hope of a better bargain.
import ./contract { Contract, Topic }
import ./envoy { Envoy }
import ./marks { Marks, no_marks }

// Returns an offer that leaves her `reserve` to spare, or as much as the marked articles allow. If
// `is_fudging`, she first tries to smooth over a sore clause with vague words.
pub fn counteroffer(
  envoy: Envoy,
  draft: Contract,
  reserve: Size,
  is_fudging: Bool,
  marks: Marks = no_marks,
) -> Contract {
  claim envoy.accepts(result)

  kept = affordable(envoy, draft, marks)
  limit = max(marked_cost(envoy, draft, kept), Int(envoy.allowance) - reserve)
  var offer = if is_fudging { fudged(envoy, draft, kept) } else { draft }
  while envoy.cost(offer) > limit { offer = tightened(envoy, offer, limit, kept) }
  offer
}

// She never offers what she would reject. So if the marked articles alone cost more than she may
// concede, she ignores the mark on the dearer one.
fn affordable(envoy: Envoy, draft: Contract, marks: Marks) -> Marks {
  var kept = marks
  while marked_cost(envoy, draft, kept) > envoy.allowance {
    dearest = kept.topics().max_by(topic => envoy.clause_cost(topic, draft.term(topic)))
    kept.set(dearest else panic("marks that cost anything are on some article"), false)
  }

  kept
}

fn marked_cost(envoy: Envoy, draft: Contract, marks: Marks) -> Int {
  Topic.all.sum(topic => if marks.has(topic) {
    envoy.clause_cost(topic, draft.term(topic))
  } else {
    0
  })
}

fn fudged(envoy: Envoy, draft: Contract, marks: Marks) -> Contract {
  choices = marks.unmarked().map(topic => draft.amended(topic, :vague))
  cheapest(envoy, cheaper_than(draft, envoy, choices)) else draft
}

// Moves one unmarked clause Brume's way. That's the mildest move that meets the limit, or if none
// does, the one that comes closest.
fn tightened(envoy: Envoy, draft: Contract, limit: Int, marks: Marks) -> Contract {
  proved require envoy.cost(draft) > marked_cost(envoy, draft, marks)
  claim envoy.cost(result) < envoy.cost(draft)
  claim never panics

  moves =
    marks.unmarked().flat_map(topic => [draft.amended(topic, :even), draft.amended(topic, :brume)])
  choices = cheaper_than(draft, envoy, moves)

  // There's always a choice, since taking back her sorest unmarked clause saves her something.
  spec sorest = marks.unmarked().max_by(topic => envoy.clause_cost(topic, draft.term(topic)))
    else Topic.altitude
  spec taken_back = draft.amended(sorest, :brume)
  prove envoy.clause_cost(sorest, draft.term(sorest)) > 0
  prove envoy.cost(taken_back) < envoy.cost(draft)
  prove moves.has(taken_back)
  prove choices.has(taken_back)

  enough = choices.filter(choice => envoy.cost(choice) <= limit)
  if enough.max_by(choice => envoy.cost(choice)) is some(mildest) { return mildest }
  cheapest(envoy, choices)
    else panic("a draft that costs more than its marks has a clause to take back")
}

fn cheaper_than(draft: Contract, envoy: Envoy, choices: [Contract]) -> List<Contract> {
  choices.filter(choice => envoy.cost(choice) < envoy.cost(draft))
}

fn cheapest(envoy: Envoy, choices: [Contract]) -> Contract? {
  choices.min_by(choice => envoy.cost(choice))
}
