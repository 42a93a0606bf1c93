// These play games at random, and check after every move what must always hold.
import json
import random { Rng }
import ./betrothal { Betrothal }
import ./contract { Term, Topic }
import ./samples { marks_on, random_package }
import ./talks { Talks }
import ./versions { Versions }
import ./wording { clause }

// A clerk's own record of something that was signed.
data Signature { year: Int, terms: Contract }

fn random_move(edit rng: Rng) -> Move {
  match rng.below(24) {
    0..=2 => :redraft(random_package(edit rng))
    3..=5 => :propose
    6 | 7 => :sign
    8 => :elope
    9 | 10 => :send_for_envoy
    11 => :let_stand
    12 => :turn_back
    13 => :skip_to_album
    14..=17 => :mark(Topic.all[rng.below(6)], rng.below(3) > 0)
    else => :turn_page
  }
}

fn expect_true_citations(game: Game, signatures: [Signature]) {
  for episode in game.marriage().episodes {
    (dispute, topic) = (episode.dispute, episode.dispute.topic())
    var terms = Contract.all(:missing), codicil_year: Int? = none
    for i, signed in signatures {
      if signed.year > dispute.event.year { break }
      if i > 0 and signed.terms.term(topic) != terms.term(topic) { codicil_year = signed.year }
      terms = signed.terms
    }

    expect dispute.citation == clause(terms, topic)
    expect dispute.codicil.map(age => 13 * age) == codicil_year
    expect (dispute.readings is not none) == (terms.term(topic) is :vague | :missing)
  }
}

// Returns how many versions were signed.
fn play_at_random(number: Number) -> Int {
  var game = Game(number), rng = random.new(number), signatures = List<Signature>()

  // These talks are never interrupted by a wedding.
  var unbroken = Talks(Betrothal(number).envoy)
  var marked = List<Topic>()
  while game.stage != :album {
    (was, move) = (copy game, random_move(edit rng))
    expect make(edit game, was, move)
    expect json.try_decode<Game>(json.encode(game)) == game

    if move is :mark(topic, is_firm) {
      marked.retain(other => other != topic)
      if is_firm and marked.size < 2 { marked.push(topic) }
    }

    if game.is_envoy_back and not was.is_envoy_back { marked.clear() }
    expect game.marks == marks_on(marked)
    if game.proposals != was.proposals {
      expect unbroken.propose(was.draft, marks: marks_on(marked)) is not none
    }

    expect game.talks() == unbroken

    year = 13 * was.settlements.size
    if move == :sign and was.is_bargaining() and signatures.last()?.terms != unbroken.offer {
      signatures.push(Signature { year, terms: unbroken.offer })
    }

    expect game.versions().signed.filter_map(it => it) == signatures.map(it => it.terms)
    expect_true_citations(game, signatures)
    earlier = was.marriage().episodes.filter(episode => episode.dispute.event.year < year)
    expect game.marriage().episodes[..earlier.size] == earlier
  }

  expect game.settlements.size == game.marriage().last_age() + 1
  signatures.size
}

test "no move changes the past, and each dispute cites what had been signed by its year" {
  set_time_limit(120s)
  var counts = Set<Int>()
  for number in 1..=80 { counts.add(play_at_random(number)) }
  expect counts.size == 4
}

test "the offer that was on the table is the wedding's contract, whatever is done afterward" (
  number: Number,
  packages: List<Contract>,
  is_read_to_year_13: Bool,
  later: List<Move>,
) {
  var game = Game(number)
  for package in packages {
    game.redraft(package)
    game.propose()
  }

  held = game.talks()
  game.wed(is_signed: true)
  lived = game.marriage()
  expect lived.versions == Versions.unamended(held.offer)

  // Generated moves seldom turn enough pages to reach an anniversary by themselves.
  if is_read_to_year_13 {
    for _ in 0..7 { game.turn_page() }
  }

  var have_talks_resumed = false
  for move in later {
    if move is :negotiate_again | :leave { continue }  // These throw the whole game away.
    expect make(edit game, copy game, move)
    game = json.try_decode<Game>(json.encode(game)) else panic("a saved game can't be read")
    if move == :send_for_envoy and game.is_envoy_back { have_talks_resumed = true }
    expect game.signed_in(0) == held.offer
    expect have_talks_resumed or (game.talks() == held and game.marriage() == lived)
  }
}
