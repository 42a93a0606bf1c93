import random
import ./betrothal { Betrothal }
import ./contract { Term }
import ./samples { marks_on, random_marks, random_package, sample_envoy }

const halves = Contract.all(:even)

test "she makes the mildest change that's enough" {
  // Halves cost 42, and the shadow saves exactly the 8 that she needs.
  expect counteroffer(sample_envoy(), halves, 0, false) == halves.amended(:shadow, :brume)
}

test "with more in reserve, she takes her dearest topic first" {
  offer = counteroffer(sample_envoy(), halves, 10, false)
  expect offer == halves.amended(:helm, :brume).amended(:inheritance, :brume)
}

test "she fudges the clause where that saves her most" {
  expect counteroffer(sample_envoy(36), halves, 0, true) == halves.amended(:helm, :vague)
}

test "she always finds an offer, and never blurs her sticking point" (
  envoy: Envoy,
  draft: Contract,
  reserve: u8,
  is_fudging: Bool,
) {
  offer = counteroffer(envoy, draft, reserve, is_fudging)
  if offer.term(envoy.sticking_point) == :vague {
    expect draft.term(envoy.sticking_point) == :vague
  }
}

test "she neither takes back nor blurs a marked article" {
  shadow = counteroffer(sample_envoy(), halves, 0, false, marks: marks_on([:shadow]))
  expect shadow == halves.amended(:moorings, :brume)
  helm = counteroffer(sample_envoy(36), halves, 0, true, marks: marks_on([:helm]))
  expect helm == halves.amended(:moorings, :vague).amended(:altitude, :brume)
}

test "she gives up her reserve for the marks, and gives up a mark only for her allowance" {
  // These two cost her 16 and 24.
  draft = halves.amended(:shadow, :larkmoor).amended(:helm, :larkmoor)
  marks = marks_on([:shadow, :helm])
  expect counteroffer(sample_envoy(40), draft, 11, false, marks: marks).terms
    == [:brume, :brume, :brume, :larkmoor, :brume, :larkmoor]
  expect counteroffer(sample_envoy(39), draft, 0, false, marks: marks).terms
    == [:even, :even, :even, :larkmoor, :even, :brume]
}

// How she chooses, worked out slowly. She drops the dearer mark if she can't afford both. If she's
// fudging, she blurs the article where that saves her most. Then, until she has her reserve, she
// moves one article at a time toward Brume: by the mildest change that's enough, or if none is, by
// the one that saves her most. A tie goes to the earlier article.
fn modeled(
  her: Envoy,
  draft: Contract,
  reserve: Int,
  is_fudging: Bool,
  marked: [Topic],
) -> Contract {
  var kept = marked.sorted_by(topic => her.clause_cost(topic, draft.term(topic)))
  if kept.sum(topic => her.clause_cost(topic, draft.term(topic))) > her.allowance { _ = kept.pop() }

  var offer = draft
  if is_fudging {
    savers = savings(her, offer, kept, [:vague])
    offer = savers.min_by(it => her.cost(it)) else offer
  }

  while her.cost(offer) + reserve > her.allowance {
    savers = savings(her, offer, kept, [:even, :brume])
    closest = savers.min_by(it => her.cost(it)) else break
    enough = savers.filter(it => her.cost(it) + reserve <= her.allowance)
    offer = enough.max_by(it => her.cost(it)) else closest
  }

  offer
}

fn savings(her: Envoy, offer: Contract, kept: [Topic], terms: [Term]) -> List<Contract> {
  var found = List<Contract>()
  for topic in Topic.all {
    for term in terms {
      amended = offer.amended(topic, term)
      if not kept.has(topic) and her.cost(amended) < her.cost(offer) { found.push(amended) }
    }
  }

  found
}

test "in every betrothal, her counteroffers to marked drafts match a plain model" {
  set_time_limit(120s)
  var marks_ignored = 0
  for number in 1..=9999 {
    her = Betrothal(number).envoy
    var rng = random.new(number)
    for reserve in 0..12 {
      (draft, marks) = (random_package(edit rng), random_marks(edit rng))
      is_fudging = rng.below(2) == 0
      offer = counteroffer(her, draft, reserve, is_fudging, marks: marks)
      expect offer == modeled(her, draft, reserve, is_fudging, marks.topics())
      marks_ignored += offer.differences(draft).count(topic => marks.has(topic))
    }
  }

  expect marks_ignored > 0
}
