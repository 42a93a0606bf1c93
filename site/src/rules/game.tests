import ./talks { Obstacle }

const fresh = Game { number: 7, stage: :talks }

test "an exchange isn't spent on a draft that she has refused, or on her own offer" {
  var game = fresh
  game.propose()
  game.propose()
  expect game.talks().obstacle(game.draft) == Obstacle.already_refused
  game.draft = game.talks().offer
  game.propose()
  expect game.talks().obstacle(game.draft) == Obstacle.already_offered
  expect game.talks().exchanges_left() == 11
}

test "a saved game with too many proposals still has twelve exchanges" {
  game = Game { ..fresh, proposals: List.filled(20, fresh.proposal()) }
  expect game.talks().exchanges.size == 12
  expect game.talks().obstacle(Contract.all(:brume)) == Obstacle.out_of_time
}

test "the pages turn from the wedding to the album" {
  var game = fresh
  game.turn_page()
  game.skip_anniversaries()
  expect game == fresh
  game.wed(is_signed: false)
  game.turn_back()
  for _ in 0..20 { game.turn_page() }
  expect game.is_waiting() and game.pages_turned == 7
  game.settle_anniversary(is_signed: false)
  for _ in 0..2 { game.turn_page() }
  expect game.stage == :married and game.pages_turned == 9 and not game.has_anniversary_left()
  game.turn_page()
  expect game.stage == :album
}

fn eloped(number: Number) -> Game {
  var game = Game(number)
  game.wed(is_signed: false)
  game
}

// No elopement undocks by the sixth event, so there's no such game for year 13.
test "an undocking on the eve of year 26 leaves no anniversary to settle" {
  var game = eloped(1)
  while game.marriage().episodes.size != 12 { game = eloped(game.number + 1) }
  game.settle_anniversary(is_signed: false)
  for _ in 0..6 { game.turn_page() }
  expect game.stage == :married and not game.has_anniversary_left()
  game.turn_page()
  expect game.stage == :album
}

test "after an elopement, even a contract that leaves everything out can be signed" {
  var game = eloped(7)
  game.send_for_envoy()
  game.propose()
  game.settle_anniversary(is_signed: true)
  expect game.versions().signed == [none, Contract.all(:missing), none]
  expect game.marriage().episodes.all(episode => episode.dispute.codicil is none)
}
