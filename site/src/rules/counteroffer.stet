// How the envoy comes up with her own offers. She amends the player's draft as little as she can,
// and keeps back some of her allowance in the hope of a better bargain.
import ./contract { Contract, Topic }
import ./envoy { Envoy }
import ./marks { Marks, no_marks }

// Returns an offer that leaves her `reserve` to spare, or as much as the marked articles allow. If
// `is_fudging`, she first tries to smooth over a sore clause with vague words.
pub fn counteroffer(
  envoy: Envoy,
  draft: Contract,
  reserve: Size,
  is_fudging: Bool,
  marks: Marks = no_marks,
) -> Contract {
  claim envoy.accepts(result)
  claim respects_marks(result, draft, marks, envoy)

  kept = affordable(envoy, draft, marks)
  limit = max(marked_cost(envoy, draft, kept), Int(envoy.allowance) - reserve)
  var offer = if is_fudging { fudged(envoy, draft, kept) } else { draft }
  while envoy.cost(offer) > limit {
    invariant leaves_marked(offer, draft, kept)

    offer = tightened(envoy, offer, limit, kept)
  }

  offer
}

pub spec fn respects_marks(offer: Contract, draft: Contract, marks: Marks, envoy: Envoy) -> Bool {
  // She leaves every marked article, unless she would reject any package that did.
  is_possible = any other: Contract { leaves_marked(other, draft, marks) and envoy.accepts(other) }

  // Even then she leaves the cheaper of the two, if she can afford any one article.
  is_cheaper_left = every amended: Topic {
    if marks.has(amended) and offer.term(amended) != draft.term(amended) {
      any left: Topic {
        marks.has(left)
          and offer.term(left) == draft.term(left)
          and envoy.clause_cost(left, draft.term(left))
            <= envoy.clause_cost(amended, draft.term(amended))
      }
    }
  }

  (not is_possible or leaves_marked(offer, draft, marks))
    and (envoy.allowance < 24 or is_cheaper_left)
}

spec fn leaves_marked(offer: Contract, draft: Contract, marks: Marks) -> Bool {
  every topic: Topic {
    not marks.has(topic) or offer.term(topic) == draft.term(topic)
  }
}

// She never offers what she would reject. So if the marked articles alone cost more than she may
// concede, she keeps only the mark on the cheaper one.
fn affordable(envoy: Envoy, draft: Contract, marks: Marks) -> Marks {
  claim marked_cost(envoy, draft, result) <= envoy.allowance
  claim every offer: Contract {
    if leaves_marked(offer, draft, result) { respects_marks(offer, draft, marks, envoy) }
  }

  if marked_cost(envoy, draft, marks) <= envoy.allowance { return marks }
  prove every other: Contract {
    if leaves_marked(other, draft, marks) { envoy.cost(other) >= marked_cost(envoy, draft, marks) }
  }

  cheaper = marks.topics().min_by(topic => envoy.clause_cost(topic, draft.term(topic)))
    else panic("marks that cost anything are on some article")
  var kept = no_marks
  kept.set(cheaper, envoy.clause_cost(cheaper, draft.term(cheaper)) <= envoy.allowance)
  kept
}

fn marked_cost(envoy: Envoy, draft: Contract, marks: Marks) -> Int {
  marks.topics().sum(topic => envoy.clause_cost(topic, draft.term(topic)))
}

fn fudged(envoy: Envoy, draft: Contract, marks: Marks) -> Contract {
  claim leaves_marked(result, draft, marks)

  choices = marks.unmarked().map(topic => draft.amended(topic, :vague))
  cheapest(envoy, cheaper_than(draft, envoy, choices)) else draft
}

// Moves one unmarked clause Brume's way. That's the mildest move that meets the limit, or if none
// does, the one that comes closest.
fn tightened(envoy: Envoy, draft: Contract, limit: Int, marks: Marks) -> Contract {
  proved require envoy.cost(draft) > marked_cost(envoy, draft, marks)
  claim envoy.cost(result) < envoy.cost(draft)
  claim leaves_marked(result, draft, marks)
  claim never panics

  moves =
    marks.unmarked().flat_map(topic => [draft.amended(topic, :even), draft.amended(topic, :brume)])
  choices = cheaper_than(draft, envoy, moves)

  prove every move in moves { leaves_marked(move, draft, marks) }
  prove every choice in choices { leaves_marked(choice, draft, marks) }

  // There's always a choice, since taking back her sorest unmarked clause saves her something.
  spec sorest = marks.unmarked().max_by(topic => envoy.clause_cost(topic, draft.term(topic)))
    else Topic.altitude
  spec taken_back = draft.amended(sorest, :brume)
  prove envoy.clause_cost(sorest, draft.term(sorest)) > 0
  prove envoy.cost(taken_back) < envoy.cost(draft)
  prove moves.has(taken_back)
  prove choices.has(taken_back)

  enough = choices.filter(choice => envoy.cost(choice) <= limit)
  if enough.max_by(choice => envoy.cost(choice)) is some(mildest) { return mildest }
  cheapest(envoy, choices)
    else panic("a draft that costs more than its marks has a clause to take back")
}

fn cheaper_than(draft: Contract, envoy: Envoy, choices: [Contract]) -> List<Contract> {
  choices.filter(choice => envoy.cost(choice) < envoy.cost(draft))
}

fn cheapest(envoy: Envoy, choices: [Contract]) -> Contract? {
  choices.min_by(choice => envoy.cost(choice))
}
