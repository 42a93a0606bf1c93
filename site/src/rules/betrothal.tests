import ./talks { Talks }

test "neither halving everything nor taking her first offer wins the game" {
  betrothal = Betrothal(each(1..=60))
  expect not betrothal.envoy.accepts(Contract.all(:even))
  expect betrothal.queen.mood(Talks(betrothal.envoy).offer) == :displeased
}
