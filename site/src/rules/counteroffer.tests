import ./samples { sample_envoy }

const halves = Contract.all(:even)

test "she makes the mildest change that's enough" {
  // Halves cost 42, and the shadow saves exactly the 8 that she needs.
  expect counteroffer(sample_envoy(), halves, 0, false) == halves.amended(:shadow, :brume)
}

test "with more in reserve, she takes her dearest topic first" {
  offer = counteroffer(sample_envoy(), halves, 10, false)
  expect offer == halves.amended(:helm, :brume).amended(:inheritance, :brume)
}

test "she fudges the clause where that saves her most" {
  expect counteroffer(sample_envoy(36), halves, 0, true) == halves.amended(:helm, :vague)
}

test "she always finds an offer, and never blurs her sticking point" (
  envoy: Envoy,
  draft: Contract,
  reserve: u8,
  is_fudging: Bool,
) {
  offer = counteroffer(envoy, draft, reserve, is_fudging)
  if offer.term(envoy.sticking_point) == :vague {
    expect draft.term(envoy.sticking_point) == :vague
  }
}
