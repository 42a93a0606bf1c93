// The Queen of Larkmoor, whom the player has to please. Her priorities are no secret.
import ./almanac { Age, all_ages }
import ./contract { Contract, Term, Topic, plain_terms }
import ./envoy { Envoy }
import ./stakes { Stakes }
import ./versions { Versions }

// How far short of her hope the Queen can be and still be content.
const patience = 8

// `hope` is the favor that delights her.
pub data Queen { stakes: Stakes, hope: Int }

pub type Mood = displeased | content | delighted

// Like the envoy, she expects vague words to be read her way. That's what makes them tempting.
table gain(term: Term) -> Int {
  :larkmoor         => 4
  :vague            => 3
  :even or :missing => 2
  :brume            => 0
}

pub fn clause_favor(stakes: Stakes, topic: Topic, term: Term) -> Int {
  stakes.weight(topic) * gain(term)
}

pub fn favor(stakes: Stakes, package: Contract) -> Int {
  Topic.all.sum(topic => clause_favor(stakes, topic, package.term(topic)))
}

// She judges the whole marriage. This is the favor that she ends with, if `terms` last from the
// opening of `age`.
pub fn lasting_favor(stakes: Stakes, past: Versions, age: Age, terms: Contract) -> Int {
  spec at_wedding = favor(stakes, past.terms(0))
  claim if age == 0 { result == favor(stakes, terms) }
  claim if age == 1 { result == (at_wedding + 2 * favor(stakes, terms)) / 3 }
  claim if age == 2 {
    result == (at_wedding + favor(stakes, past.terms(1)) + favor(stakes, terms)) / 3
  }

  all_ages.sum(judged => favor(stakes, if judged < age { past.terms(judged) } else { terms })) / 3
}

pub fn Queen.least_acceptable(self) -> Int { @hope - patience }

pub fn Queen.mood(self, package: Contract) -> Mood { @mood_at(favor(@stakes, package)) }

pub fn Queen.mood_at(self, won: Int) -> Mood {
  if won >= @hope {
    :delighted
  } else if won >= @least_acceptable() {
    :content
  } else {
    :displeased
  }
}

// Of the contracts in plain words that the envoy would sign, this is the Queen's favorite. A tie
// goes to the one that's kinder to Brume.
pub fn best_plain_bargain(stakes: Stakes, envoy: Envoy) -> Contract {
  claim envoy.accepts(result) and is_plain(result)
  claim every other: Contract {
    if is_plain(other) and envoy.accepts(other) { favor(stakes, other) <= favor(stakes, result) }
  }

  var best = Contract.all(:brume)
  packages = plain_contracts()
  for at, package in packages {
    invariant every seen in packages[..at] {
      if envoy.accepts(seen) { favor(stakes, seen) <= favor(stakes, best) }
    }

    if not envoy.accepts(package) { continue }
    lead = favor(stakes, package) - favor(stakes, best)
    if lead > 0 or (lead == 0 and envoy.cost(package) < envoy.cost(best)) { best = package }
  }

  best
}

pub spec fn is_plain(package: Contract) -> Bool {
  every topic: Topic {
    package.term(topic) != :vague and package.term(topic) != :missing
  }
}

fn plain_contracts() -> List<Contract> {
  claim every package in result { is_plain(package) }
  claim every package: Contract {
    if is_plain(package) { result.has(package) }
  }

  var contracts: List<Contract> = [Contract.all(:even)]
  for at, topic in Topic.all {
    // Every plain way to settle the topics so far is listed, with the rest still halved.
    invariant every package: Contract {
      if is_plain(package) and is_halved_from(package, at) { contracts.has(package) }
    }

    spec drafts = contracts
    contracts = contracts.flat_map(draft => plain_terms.map(term => draft.amended(topic, term)))
    prove every package: Contract {
      if is_plain(package) and is_halved_from(package, at + 1) { contracts.has(package) }
    } by {
      // Each package comes from the draft in which this topic was still halved.
      if is_plain(package) and is_halved_from(package, at + 1) {
        source = package.amended(topic, :even)
        prove is_plain(source) and is_halved_from(source, at)
        prove drafts.has(source)
        prove source.amended(topic, package.term(topic)) == package
        prove plain_terms.map(term => source.amended(topic, term)).has(package)
      }
    }
  }

  contracts
}

spec fn is_halved_from(package: Contract, first: Int) -> Bool {
  every topic: Topic { Int(topic) < first or package.term(topic) == :even }
}
