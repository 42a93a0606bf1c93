import ./talks { Talks }

test "neither halving everything nor taking her first offer wins the game" {
  betrothal = Betrothal(each(1..=60))
  expect not betrothal.envoy.accepts(Contract.all(:even))
  expect betrothal.queen.mood(Talks(betrothal.envoy).offer) == :displeased
}

test "in every betrothal, the realms want different things and halving everything is refused" {
  set_time_limit(120s)
  for number in 1..=9999 {
    betrothal = Betrothal(number)
    (ours, theirs) = (betrothal.queen.stakes, betrothal.envoy.stakes)
    expect ours.weights.sorted() == [1, 2, 3, 4, 5, 6]
    expect theirs.weights.sorted() == [1, 2, 3, 4, 5, 6]
    expect ours.distance(theirs) >= 10
    expect not betrothal.envoy.accepts(Contract.all(:even))
    expect betrothal.queen.hope == favor(ours, betrothal.best_bargain)
  }
}
