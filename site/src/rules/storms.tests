import ./contract { Topic }

test "there are four storms for each topic but inheritance, and no title is used twice" {
  counts = Topic.all.map(topic => all.count(storm => storm.topic == topic))
  expect counts == [4, 4, 0, 4, 4, 4]
  expect Set.of(all.map(storm => storm.title)).size == 20
}

test "a storm has an outcome for each way that it can go" {
  expect all[4].outcome(:larkmoor).starts_with("Larkmoor draws eight")
  expect all[4].outcome(:even).starts_with("Each draws five")
  expect all[4].outcome(:brume).starts_with("Brume draws eight")
}
