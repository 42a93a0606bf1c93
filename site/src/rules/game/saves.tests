// A save holds only choices, and a number may have been given to a friend. So if any of these tests
// fails, a change has rewritten games that people already have.
import random
import ../contract { Term }
import ../samples { random_marks, random_package }

test "a game that was saved by the first version still has its contract and its ending" {
  text = """
    \{"number":2026,"stage":"married","has_eloped":false,"pages_turned":3,
    "draft":\{"terms":["larkmoor","even","brume","vague","missing","even"]},
    "proposals":[\{"terms":["even","even","even","even","even","even"]},
    \{"terms":["larkmoor","larkmoor","larkmoor","larkmoor","larkmoor","larkmoor"]}]}
    """
  game = json.try_decode<Game>(text) else panic("an old save can't be read")
  expect game.stage == :married and game.pages_turned == 3
  expect game.marriage().versions.terms(0).terms
    == [:brume, :brume, :larkmoor, :vague, :larkmoor, :brume]
  expect game.marriage().bond() == 17
}

test "a game that was saved in an anniversary's talks, before there were marks, has none" {
  text = """
    \{"stet_version":2,"number":7,"stage":"married","is_envoy_back":true,"pages_turned":7,
    "draft":\{"terms":["larkmoor","even","even","larkmoor","even","even"]},
    "proposals":[\{"terms":["larkmoor","even","even","larkmoor","even","even"]}],
    "settlements":[\{"proposals_made":1,"is_signed":true}]}
    """
  game = json.try_decode<Game>(text) else panic("an old save can't be read")
  expect game.is_envoy_back and game.pages_turned == 7
  expect game.draft.terms == [:larkmoor, :even, :even, :larkmoor, :even, :even]
  expect game.marks == no_marks and game.proposals == [game.proposal()]
  expect game.signed_in(0)?.terms == [:brume, :brume, :even, :brume, :even, :even]
}

test "a save can have two marks, but not three" {
  (third, is_read) = each((false, true), (true, false))
  marks = "\{\"is_firm\":[true,true,{third},false,false,false]}"
  text = `{"stet_version":3,"stage":"talks","marks":` + marks + "}"
  expect (json.try_decode<Game>(text) is not none) == is_read
}

test "a save can't have a wedding that's unsettled, or settled after proposals that it lacks" {
  (settlements, is_read) = each(
    (`[{"proposals_made":0,"is_signed":true}]`, true),
    (`[{"proposals_made":1,"is_signed":true}]`, false),
    (`[]`, false),
  )
  version = each("2", "3")
  text = `{"stet_version":` + version + `,"stage":"married","settlements":` + settlements + "}"
  expect (json.try_decode<Game>(text) is not none) == is_read
}

fn mix(edit sum: Int, number: Int) { sum = (sum * 131 + number) % 1_000_000_007 }

test "every number keeps its realms, its counteroffers and its weather" {
  set_time_limit(120s)
  var realms = 0, offers = 0, weather = 0
  for number in 1..=9999 {
    parties = Betrothal(number)
    mix(edit realms, parties.envoy.allowance)
    mix(edit realms, Int(parties.envoy.sticking_point))
    for weight in parties.queen.stakes.weights { mix(edit realms, weight) }
    for weight in parties.envoy.stakes.weights { mix(edit realms, weight) }

    var held = Talks(parties.envoy)
    for term in held.offer.terms { mix(edit offers, Int(term)) }
    for turn in 0..12 {
      _ = held.propose(Contract.all(Term.all[(number + turn) % 5]))
      for term in held.offer.terms { mix(edit offers, Int(term)) }
    }

    for event in forty_years(number) {
      for byte in "{event.year} {event.force} {event.incident.title}".bytes {
        mix(edit weather, byte)
      }
    }
  }

  // These are checksums of what the first version gave.
  expect realms == 708813040
  expect offers == 530484503
  expect weather == 990774236
}

test "every number keeps its answers, its hints, and the bond under what was signed or torn up" {
  set_time_limit(120s)
  var answers = 0, hints = 0, bonds = 0
  for number in 1..=9999 {
    parties = Betrothal(number)
    var held = Talks(parties.envoy), rng = random.new(number)
    for _ in 0..12 { _ = held.propose(random_package(edit rng)) }
    for exchange in held.exchanges {
      mix(edit answers, Int(exchange.reaction))
      for term in exchange.offer.terms { mix(edit answers, Int(term)) }
      if exchange.hint is some(:pains_most(topic)) { mix(edit hints, Int(topic)) }
      if exchange.hint is some(:must_not_be_vague(topic)) { mix(edit hints, 6 + Int(topic)) }
    }

    events = forty_years(number)
    for terms in [held.offer, Contract.all(:missing)] {
      for episode in Marriage(parties, Versions.unamended(terms), events).episodes {
        mix(edit bonds, episode.bond)
      }
    }
  }

  expect answers == 147604550
  expect hints == 417032965
  expect bonds == 536526660
}

test "every number keeps its counteroffers to marked proposals" {
  set_time_limit(120s)
  var offers = 0
  for number in 1..=9999 {
    var held = Talks(Betrothal(number).envoy), rng = random.new(number)
    for _ in 0..12 {
      package = random_package(edit rng)
      _ = held.propose(package, marks: random_marks(edit rng))
      for term in held.offer.terms { mix(edit offers, Int(term)) }
    }
  }

  expect offers == 246187298
}
