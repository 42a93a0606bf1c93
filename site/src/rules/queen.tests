import ./samples { sample_envoy }

const her_stakes = Stakes { weights: [6, 5, 4, 3, 2, 1] }

fn has_open_term(package: Contract) -> Bool { package.terms.any(term => term is :vague | :missing) }

test "her favor is the sum of what each clause gains" {
  package = Contract { terms: [:larkmoor, :vague, :even, :missing, :brume, :even] }
  expect favor(her_stakes, package) == 24 + 15 + 8 + 6 + 0 + 2
}

test "she's delighted at her hope, and content within eight of it" {
  moods = [42, 43, 50, 51].map(hope => Queen { stakes: her_stakes, hope }.mood(Contract.all(:even)))
  expect moods == [:delighted, :content, :content, :displeased]
}

test "the best bargain trades what she doesn't care about for what she does" {
  best = best_plain_bargain(her_stakes, sample_envoy())
  expect best.terms == [:larkmoor, :larkmoor, :larkmoor, :even, :brume, :brume]
}

test "every plain contract is searched" {
  expect Set.of(plain_contracts()).size == 729
  expect plain_contracts().all(package => not has_open_term(package))
}

test "no plain contract that the envoy accepts beats the best bargain" (
  wanted: Stakes,
  other: Envoy,
  picks: [u8; 6],
) {
  var package = Contract.all(:even)
  for i, topic in Topic.all { package = package.amended(topic, plain_terms[picks[i] % 3]) }
  best = best_plain_bargain(wanted, other)
  expect not has_open_term(best)
  expect not other.accepts(package) or favor(wanted, package) <= favor(wanted, best)
}
