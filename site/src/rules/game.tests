import random
import ./contract { Term }
import ./samples { random_marks, random_package }
import ./talks { Obstacle }

const fresh = Game { number: 7, stage: :talks }

test "an exchange isn't spent on a draft that she has refused, or on her own offer" {
  var game = fresh
  game.propose()
  game.propose()
  expect game.talks().obstacle(game.draft) == Obstacle.already_refused
  game.draft = game.talks().offer
  game.propose()
  expect game.talks().obstacle(game.draft) == Obstacle.already_offered
  expect game.talks().exchanges_left() == 11
}

test "a saved game with too many proposals still has twelve exchanges" {
  game = Game { ..fresh, proposals: List.filled(20, fresh.proposal()) }
  expect game.talks().exchanges.size == 12
  expect game.talks().obstacle(Contract.all(:brume)) == Obstacle.out_of_time
}

test "the pages turn from the wedding to the album" {
  var game = fresh
  game.turn_page()
  game.skip_to_album()
  expect game == fresh
  game.wed(true)
  game.turn_back()
  for _ in 0..20 { game.turn_page() }
  expect game.is_waiting() and game.pages_turned == 7
  game.settle_anniversary(is_signed: false)
  for _ in 0..2 { game.turn_page() }
  expect game.stage == :married and game.pages_turned == 9 and not game.has_anniversary_left()
  game.turn_page()
  expect game.stage == :album
}

fn eloped(number: Number) -> Game {
  var game = Game(number)
  game.wed(true)
  game
}

// No elopement undocks by the sixth event, so there's no such game for year 13.
test "an undocking on the eve of year 26 leaves no anniversary to settle" {
  var game = eloped(1)
  while game.marriage().pages.size != 12 { game = eloped(game.number + 1) }
  game.settle_anniversary(is_signed: false)
  for _ in 0..6 { game.turn_page() }
  expect game.stage == :married and not game.has_anniversary_left()
  game.turn_page()
  expect game.stage == :album
}

test "after an elopement, even a contract that leaves everything out can be signed" {
  var game = eloped(7)
  game.send_for_envoy()
  game.propose()
  game.settle_anniversary(is_signed: true)
  expect game.versions().signed == [none, Contract.all(:missing), none]
  expect game.marriage().pages.all(page => page.dispute.codicil is none)
}

type Move = redraft(Contract) | mark(Topic, Bool) | propose | wed(Bool) | turn | back | skip

fn make(edit game: Game, move: Move) {
  match move {
    :redraft(package) => game.redraft(package)
    :mark(topic, is_firm) => game.mark(topic, is_firm)
    :propose => game.propose()
    :wed(is_eloping) => game.wed(is_eloping)
    :turn => game.turn_page()
    :back => game.turn_back()
    :skip => game.skip_to_album()
  }
}

fn reloaded(game: Game) -> Game {
  json.try_decode<Game>(json.encode(game)) else panic("a saved game can't be read")
}

test "the offer that was on the table is the contract, whatever is done after the wedding" (
  number: Number,
  packages: List<Contract>,
  moves: List<Move>,
) {
  var game = Game(number)
  for package in packages {
    game.redraft(package)
    game.propose()
  }

  held = game.talks()
  game.wed(false)
  lived = game.marriage()
  expect lived.versions == Versions.unamended(held.offer)
  for move in moves {
    make(edit game, move)
    game = reloaded(game)
    expect game.talks() == held and game.marriage() == lived
  }
}

// A save holds only choices, and a number may have been given to a friend. So if any of the tests
// from here on fails, a change has rewritten games that people already have.
test "a game that was saved by the first version still has its contract and its ending" {
  text = """
    \{"number":2026,"stage":"married","has_eloped":false,"pages_turned":3,
    "draft":\{"terms":["larkmoor","even","brume","vague","missing","even"]},
    "proposals":[\{"terms":["even","even","even","even","even","even"]},
    \{"terms":["larkmoor","larkmoor","larkmoor","larkmoor","larkmoor","larkmoor"]}]}
    """
  game = json.try_decode<Game>(text) else panic("an old save can't be read")
  expect game.stage == :married and game.pages_turned == 3
  expect game.marriage().versions.terms(0).terms
    == [:brume, :brume, :larkmoor, :vague, :larkmoor, :brume]
  expect game.marriage().bond() == 17
}

test "a game that was saved in an anniversary's talks, before there were marks, has none" {
  text = """
    \{"stet_version":2,"number":7,"stage":"married","is_envoy_back":true,"pages_turned":7,
    "draft":\{"terms":["larkmoor","even","even","larkmoor","even","even"]},
    "proposals":[\{"terms":["larkmoor","even","even","larkmoor","even","even"]}],
    "settlements":[\{"proposals_made":1,"is_signed":true}]}
    """
  game = json.try_decode<Game>(text) else panic("an old save can't be read")
  expect game.is_envoy_back and game.pages_turned == 7
  expect game.draft.terms == [:larkmoor, :even, :even, :larkmoor, :even, :even]
  expect game.marks == no_marks and game.proposals == [game.proposal()]
  expect game.signed_in(0)?.terms == [:brume, :brume, :even, :brume, :even, :even]
}

test "a save can have two marks, but not three" {
  (third, is_read) = each((false, true), (true, false))
  marks = "\{\"is_firm\":[true,true,{third},false,false,false]}"
  text = `{"stet_version":3,"stage":"talks","marks":` + marks + "}"
  expect (json.try_decode<Game>(text) is not none) == is_read
}

test "a save can't have a wedding that's unsettled, or settled after proposals that it lacks" {
  (settlements, is_read) = each(
    (`[{"proposals_made":0,"is_signed":true}]`, true),
    (`[{"proposals_made":1,"is_signed":true}]`, false),
    (`[]`, false),
  )
  version = each("2", "3")
  text = `{"stet_version":` + version + `,"stage":"married","settlements":` + settlements + "}"
  expect (json.try_decode<Game>(text) is not none) == is_read
}

fn mix(edit sum: Int, number: Int) { sum = (sum * 131 + number) % 1_000_000_007 }

test "every number keeps its realms, its counteroffers and its weather" {
  set_time_limit(120s)
  var realms = 0, offers = 0, weather = 0
  for number in 1..=9999 {
    parties = Betrothal(number)
    mix(edit realms, parties.envoy.allowance)
    mix(edit realms, Int(parties.envoy.sticking_point))
    for weight in parties.queen.stakes.weights { mix(edit realms, weight) }
    for weight in parties.envoy.stakes.weights { mix(edit realms, weight) }

    var held = Talks(parties.envoy)
    for term in held.offer.terms { mix(edit offers, Int(term)) }
    for turn in 0..12 {
      _ = held.propose(Contract.all(Term.all[(number + turn) % 5]))
      for term in held.offer.terms { mix(edit offers, Int(term)) }
    }

    for event in forty_years(number) {
      for byte in "{event.year} {event.force} {event.incident.title}".bytes {
        mix(edit weather, byte)
      }
    }
  }

  // These are checksums of what the first version gave.
  expect realms == 708813040
  expect offers == 530484503
  expect weather == 990774236
}

test "every number keeps its answers, its hints, and the bond under what was signed or torn up" {
  set_time_limit(120s)
  var answers = 0, hints = 0, bonds = 0
  for number in 1..=9999 {
    parties = Betrothal(number)
    var held = Talks(parties.envoy), rng = random.new(number)
    for _ in 0..12 { _ = held.propose(random_package(edit rng)) }
    for exchange in held.exchanges {
      mix(edit answers, Int(exchange.reaction))
      for term in exchange.offer.terms { mix(edit answers, Int(term)) }
      if exchange.hint is some(:pains_most(topic)) { mix(edit hints, Int(topic)) }
      if exchange.hint is some(:must_not_be_vague(topic)) { mix(edit hints, 6 + Int(topic)) }
    }

    events = forty_years(number)
    for terms in [held.offer, Contract.all(:missing)] {
      for page in Marriage(parties, Versions.unamended(terms), events).pages {
        mix(edit bonds, page.bond)
      }
    }
  }

  expect answers == 147604550
  expect hints == 417032965
  expect bonds == 536526660
}

test "every number keeps its counteroffers to marked proposals" {
  set_time_limit(120s)
  var offers = 0
  for number in 1..=9999 {
    var held = Talks(Betrothal(number).envoy), rng = random.new(number)
    for _ in 0..12 {
      package = random_package(edit rng)
      _ = held.propose(package, marks: random_marks(edit rng))
      for term in held.offer.terms { mix(edit offers, Int(term)) }
    }
  }

  expect offers == 246187298
}
