import ./samples { sample_envoy }

test "a package costs the sum of what its clauses concede" {
  package = Contract { terms: [:larkmoor, :vague, :even, :vague, :missing, :brume] }
  expect sample_envoy().cost(package) == 4 + 8 + 6 + 4 + 5 + 0
  expect sample_envoy().sorest(package) == :rain
}

test "her reaction changes at the edge of each band" {
  halves = Contract.all(:even)
  expect sample_envoy().cost(halves) == 42

  allowances: List<u8> = [47, 46, 42, 41, 37, 36, 24, 23]
  reactions = allowances.map(allowance => sample_envoy(allowance).reaction(halves))
  expect reactions == [:eager, :grudging, :grudging, :tempted, :tempted, :cool, :cool, :affronted]
}
