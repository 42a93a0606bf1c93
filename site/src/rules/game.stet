// One play of the game, as it's saved. It holds only what the player chose. The envoy's answers and
// the marriage are worked out again from that, so no saved text can make them break a rule.
import json { Json }
import ./almanac { forty_years }
import ./betrothal { Betrothal, Number }
import ./contract { Contract }
import ./marriage { Marriage }
import ./talks { Talks }

pub type Stage = title | talks | married | album
pub Stage is Json

pub data Game {
  number: Number = 1,
  stage: Stage = :title,
  draft: Contract = Contract.all(:even),
  proposals: List<Contract> = [],
  // The couple married with no contract at all.
  has_eloped: Bool = false,
  pages_turned: Size = 0,
}

pub Game is Json

// Why proposing a draft would be no use.
pub type Obstacle = out_of_time | already_offered | already_refused

pub fn obstacle(talks: Talks, draft: Contract) -> Obstacle? {
  if talks.exchanges_left() == 0 { return Obstacle.out_of_time }
  if draft == talks.offer { return Obstacle.already_offered }
  if talks.exchanges.any(past => past.proposal == draft and not past.reaction.is_yes) {
    return Obstacle.already_refused
  }

  none
}

pub fn Game.talks(self) -> Talks {
  // This betrothal's own envoy hears the player's proposals, in the order that they were made.
  claim result.envoy == Betrothal(@number).envoy
  claim result.exchanges.size == min(@proposals.size, 12)
  claim every i, exchange in result.exchanges { exchange.proposal == @proposals[i] }

  var talks = Talks(Betrothal(@number).envoy)
  for proposal in @proposals { _ = talks.propose(proposal) }
  talks
}

pub fn Game.marriage(self) -> Marriage {
  // What gets signed is the standing offer, and never a draft that the envoy hasn't seen.
  claim result.signed == if @has_eloped { Contract.all(:missing) } else { @talks().offer }
  claim result == @marriage_under(result.signed)

  @marriage_under(if @has_eloped { Contract.all(:missing) } else { @talks().offer })
}

pub fn Game.marriage_under(self, contract: Contract) -> Marriage {
  // Whatever the contract, it meets this betrothal's own weather and its own two realms.
  claim result.signed == contract
  claim every i, page in result.pages { page.dispute.event == forty_years(@number)[i] }
  claim result == Marriage(Betrothal(@number), contract, forty_years(@number))

  Marriage(Betrothal(@number), contract, forty_years(@number))
}

pub fn Game.propose(edit self) {
  // The talks can't be reopened after the wedding.
  claim if old @stage != :talks { identical(self, old self) }

  if @stage == :talks and obstacle(@talks(), @draft) is none { @proposals.push(@draft) }
}

pub fn Game.wed(edit self, is_eloping: Bool) {
  claim if old @stage != :talks { identical(self, old self) }

  if @stage != :talks { return }
  @stage = :married
  @has_eloped = is_eloping
}

// Turning past the last page opens the album.
pub fn Game.turn_page(edit self) {
  if @stage != :married { return }
  if @pages_turned < @marriage().pages.size { @pages_turned += 1 } else { @stage = :album }
}

pub fn Game.turn_back(edit self) {
  if @stage == :married and @pages_turned > 0 { @pages_turned -= 1 }
}

pub fn Game.skip_to_album(edit self) {
  if @stage == :married { @stage = :album }
}
