const fresh = Game { number: 7, stage: :talks }

test "an exchange isn't spent on a draft that she has refused, or on her own offer" {
  var game = fresh
  game.propose()
  game.propose()
  expect obstacle(game.talks(), game.draft) == Obstacle.already_refused
  game.draft = game.talks().offer
  game.propose()
  expect obstacle(game.talks(), game.draft) == Obstacle.already_offered
  expect game.talks().exchanges_left() == 11
}

test "a saved game with too many proposals still has twelve exchanges" {
  game = Game { ..fresh, proposals: List.filled(20, Contract.all(:even)) }
  expect game.talks().exchanges.size == 12
  expect obstacle(game.talks(), Contract.all(:brume)) == Obstacle.out_of_time
}

test "the pages turn from the wedding to the album" {
  var game = fresh
  game.turn_page()
  game.skip_to_album()
  expect game == fresh
  game.wed(true)
  game.turn_back()
  for _ in 0..8 { game.turn_page() }
  expect game.stage == :married and game.pages_turned == 8
  game.turn_page()
  expect game.stage == :album
}

type Move = redraft(Contract) | propose | wed(Bool) | turn | back | skip

fn make(edit game: Game, move: Move) {
  match move {
    :redraft(package) => game.redraft(package)
    :propose => game.propose()
    :wed(is_eloping) => game.wed(is_eloping)
    :turn => game.turn_page()
    :back => game.turn_back()
    :skip => game.skip_to_album()
  }
}

fn reloaded(game: Game) -> Game {
  json.try_decode<Game>(json.encode(game)) else panic("a saved game can't be read")
}

test "the offer that was on the table is the contract, whatever is done after the wedding" (
  number: Number,
  packages: List<Contract>,
  moves: List<Move>,
) {
  var game = Game(number)
  for package in packages {
    game.redraft(package)
    game.propose()
  }

  held = game.talks()
  game.wed(false)
  lived = game.marriage()
  expect lived.signed == held.offer
  for move in moves {
    make(edit game, move)
    game = reloaded(game)
    expect game.talks() == held and game.marriage() == lived
  }
}
