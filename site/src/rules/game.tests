const fresh = Game { number: 7, stage: :talks }

test "an exchange isn't spent on a draft that she has refused, or on her own offer" {
  var game = fresh
  game.propose()
  game.propose()
  expect obstacle(game.talks(), game.draft) == Obstacle.already_refused
  game.draft = game.talks().offer
  game.propose()
  expect obstacle(game.talks(), game.draft) == Obstacle.already_offered
  expect game.talks().exchanges_left() == 11
}

test "a saved game with too many proposals still has twelve exchanges" {
  game = Game { ..fresh, proposals: List.filled(20, Contract.all(:even)) }
  expect game.talks().exchanges.size == 12
  expect obstacle(game.talks(), Contract.all(:brume)) == Obstacle.out_of_time
}

test "the pages turn from the wedding to the album" {
  var game = fresh
  game.turn_page()
  game.skip_to_album()
  expect game == fresh
  game.wed(true)
  game.turn_back()
  for _ in 0..8 { game.turn_page() }
  expect game.stage == :married and game.pages_turned == 8
  game.turn_page()
  expect game.stage == :album
}
