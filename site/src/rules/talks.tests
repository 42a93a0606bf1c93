import ./samples { sample_envoy }

const halves = Contract.all(:even)

test "she opens by asking for her dearest topics" {
  expect Talks(sample_envoy()).offer.terms == [:even, :brume, :even, :even, :brume, :brume]
}

test "her counteroffers soften, but her answer doesn't" {
  var talks = Talks(sample_envoy())
  for _ in 0..12 { expect talks.propose(halves) == :cool }
  expect talks.envoy.cost(talks.exchanges[0].offer) == 22
  expect talks.envoy.cost(talks.exchanges[11].offer) == 34
  expect talks.propose(talks.offer) is none
}

test "she suggests vague words in some exchanges and not in others" {
  var talks = Talks(sample_envoy())
  for _ in 0..12 { _ = talks.propose(halves) }
  fudges = talks.exchanges.map(exchange => exchange.offer.terms.count(term => term == :vague))
  expect fudges == [0, 1, 0, 0, 1, 0, 0, 1, 0, 1, 1, 1]
}

test "she accepts her own offer after any proposal" (envoy: Envoy, proposal: Contract) {
  var talks = Talks(envoy)
  _ = talks.propose(proposal)
  expect talks.propose(talks.offer) is some(:eager | :grudging)
}
