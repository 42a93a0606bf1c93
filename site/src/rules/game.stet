// One play of the game, as it's saved. It holds only what the player chose. The envoy's answers and
// the marriage are worked out again from that, so no saved text can make them break a rule.
import json { Json }
import ./almanac { Age, forty_years }
import ./betrothal { Betrothal, Number }
import ./contract { Contract, Topic }
import ./marks { Marks, no_marks }
import ./marriage { Marriage }
import ./pages
import ./talks { Talks }
import ./versions { Versions }

// This file has the game and what follows from it. Its parts have the moves, and the save formats.
part game/bargaining, game/settling, game/turning, game/saves

pub type Stage = title | talks | married | album
pub Stage is Json

// A proposal keeps the marks that it was made with, since her counteroffer depends on them.
pub data Proposal { package: Contract, marks: Marks }
pub Proposal is Json

// How the wedding or an anniversary was settled. If anything was signed, it was her standing offer
// after that many of the game's proposals.
pub data Settlement { proposals_made: Size, is_signed: Bool }
pub Settlement is Json

// Other files can't write these fields, and the claims below cover every method, even a new one.
pub type Game {
  pub readonly number: Number = 1,
  pub readonly stage: Stage = :title,
  pub readonly draft: Contract = Contract.all(:even),
  pub readonly marks: Marks = no_marks,
  pub readonly proposals: List<Proposal> = [],
  // There's one for each age so far, starting with the wedding's.
  pub readonly settlements: List<Settlement> = [],
  // The talks have resumed, at the first anniversary that's unsettled.
  pub readonly is_envoy_back: Bool = false,
  // A save may name a page that can't be reached, so the page to show is `open_page()`.
  pub readonly pages_turned: Size = 0,
}
  claim @settlements.size <= 3 and @settlements.is_empty() == (@stage is :title | :talks)
  claim every settled in @settlements { settled.proposals_made <= @proposals.size }
  claim if @is_envoy_back { @stage == :married and @settlements.size < 3 }
  // No move swaps the envoy, goes back to an earlier stage or takes back a proposal.
  claim every method { @number == old @number and Int(@stage) >= Int(old @stage) }
  claim every method {
    @proposals == old @proposals or @proposals == old @proposals + [old @proposal()]
  }
  // What's settled stays settled.
  claim every method {
    every age, settled in old @settlements { @settlements.get(age) == settled }
  }

pub const no_game = Game {}

pub fn Game.new(number: Number) -> Game {
  claim result.number == number and result.stage == :talks and result.proposals.is_empty()
  claim every topic: Topic { not result.marks.has(topic) }

  Game { number, stage: :talks }
}

pub fn Game.talks(self) -> Talks {
  // This betrothal's own envoy hears the player's proposals, in the order that they were made.
  claim result.envoy == Betrothal(@number).envoy
  claim result.exchanges.size == min(@proposals.size, 12)
  claim every i, exchange in result.exchanges {
    exchange.proposal == @proposals[i].package and exchange.marks == @proposals[i].marks
  }

  replayed(@number, @proposals)
}

fn replayed(number: Number, proposals: [Proposal]) -> Talks {
  claim result.envoy == Betrothal(number).envoy
  claim result.exchanges.size == min(proposals.size, 12)
  claim every i, exchange in result.exchanges {
    exchange.proposal == proposals[i].package and exchange.marks == proposals[i].marks
  }

  var talks = Talks(Betrothal(number).envoy)
  for proposal in proposals { _ = talks.propose(proposal.package, marks: proposal.marks) }
  talks
}

pub fn Game.has_signed(self) -> Bool { @settlements.any(settled => settled.is_signed) }

// What gets signed is the standing offer, and never a draft that the envoy hasn't seen.
pub fn Game.signed_in(self, age: Age) -> Contract? {
  claim if result is some(deed) { Betrothal(@number).envoy.accepts(deed) }

  settled = try @settlements.get(age)
  if not settled.is_signed { return none }
  replayed(@number, @proposals[..settled.proposals_made]).offer
}

pub fn Game.versions(self) -> Versions {
  claim (result.latest() is not none) == @has_signed()

  Versions { signed: [@signed_in(0), @signed_in(1), @signed_in(2)] }
}

pub fn Game.marriage(self) -> Marriage {
  claim every age: Age { result.versions.signed[age] == @signed_in(age) }
  claim result == @marriage_under(result.versions)

  @marriage_under(@versions())
}

pub fn Game.marriage_under(self, versions: Versions) -> Marriage {
  // Whatever is signed, it meets this betrothal's own weather and its own two realms.
  claim result.versions == versions
  claim every i, episode in result.episodes { episode.dispute.event == forty_years(@number)[i] }
  claim result == Marriage(Betrothal(@number), versions, forty_years(@number))

  Marriage(Betrothal(@number), versions, forty_years(@number))
}

// So the claims on Game, that these fields stay as they are, keep the signed contract as it is.
pub proof fn the_same_choices_sign_the_same_contract(one: Game, other: Game) {
  require one.number == other.number and one.proposals == other.proposals
  require one.settlements == other.settlements
  claim one.marriage().versions == other.marriage().versions
}
