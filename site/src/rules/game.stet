// One play of the game, as it's saved. It holds only what the player chose. The envoy's answers and
// the marriage are worked out again from that, so no saved text can make them break a rule.
import json { Json }
import ./almanac { Age, forty_years }
import ./betrothal { Betrothal, Number }
import ./contract { Contract, Topic }
import ./leaves
import ./marks { Marks, no_marks }
import ./marriage { Marriage }
import ./talks { Talks }
import ./versions { Versions }

part game/saves

pub type Stage = title | talks | married | album
pub Stage is Json

// A proposal keeps the marks that it was made with, since her counteroffer depends on them.
pub data Proposal { package: Contract, marks: Marks }
pub Proposal is Json

// How the wedding or an anniversary was settled. If anything was signed, it was her standing offer
// after that many of the game's proposals.
pub data Settlement { proposals_made: Size, is_signed: Bool }
pub Settlement is Json

// Other files can't write these fields, and the claims below cover every method, even a new one.
pub type Game {
  pub readonly number: Number = 1,
  pub readonly stage: Stage = :title,
  pub readonly draft: Contract = Contract.all(:even),
  pub readonly marks: Marks = no_marks,
  pub readonly proposals: List<Proposal> = [],
  // There's one for each age so far, starting with the wedding's.
  pub readonly settlements: List<Settlement> = [],
  // The talks have resumed, at the first anniversary that's unsettled.
  pub readonly is_envoy_back: Bool = false,
  pub readonly pages_turned: Size = 0,
}
  claim @settlements.size <= 3 and @settlements.is_empty() == (@stage is :title | :talks)
  claim every settled in @settlements { settled.proposals_made <= @proposals.size }
  claim if @is_envoy_back { @stage == :married and @settlements.size < 3 }
  // No move swaps the envoy, goes back to an earlier stage or takes back a proposal.
  claim every method { @number == old @number and Int(@stage) >= Int(old @stage) }
  claim every method {
    @proposals == old @proposals or @proposals == old @proposals + [old @proposal()]
  }
  // What's settled stays settled.
  claim every method {
    every age, settled in old @settlements { @settlements.get(age) == settled }
  }

pub const no_game = Game {}

pub fn Game.new(number: Number) -> Game {
  claim result.number == number and result.stage == :talks and result.proposals.is_empty()
  claim every topic: Topic { not result.marks.has(topic) }

  Game { number, stage: :talks }
}

pub fn Game.talks(self) -> Talks {
  // This betrothal's own envoy hears the player's proposals, in the order that they were made.
  claim result.envoy == Betrothal(@number).envoy
  claim result.exchanges.size == min(@proposals.size, 12)
  claim every i, exchange in result.exchanges {
    exchange.proposal == @proposals[i].package and exchange.marks == @proposals[i].marks
  }

  replayed(@number, @proposals)
}

fn replayed(number: Number, proposals: [Proposal]) -> Talks {
  claim result.envoy == Betrothal(number).envoy
  claim result.exchanges.size == min(proposals.size, 12)
  claim every i, exchange in result.exchanges {
    exchange.proposal == proposals[i].package and exchange.marks == proposals[i].marks
  }

  var talks = Talks(Betrothal(number).envoy)
  for proposal in proposals { _ = talks.propose(proposal.package, marks: proposal.marks) }
  talks
}

pub fn Game.has_signed(self) -> Bool { @settlements.any(settled => settled.is_signed) }

// What gets signed is the standing offer, and never a draft that the envoy hasn't seen.
pub fn Game.signed_in(self, age: Age) -> Contract? {
  claim if result is some(deed) { Betrothal(@number).envoy.accepts(deed) }

  settled = try @settlements.get(age)
  if not settled.is_signed { return none }
  replayed(@number, @proposals[..settled.proposals_made]).offer
}

pub fn Game.versions(self) -> Versions {
  Versions { signed: [@signed_in(0), @signed_in(1), @signed_in(2)] }
}

pub fn Game.marriage(self) -> Marriage {
  claim every age: Age { result.versions.signed[age] == @signed_in(age) }
  claim result == @marriage_under(result.versions)

  @marriage_under(@versions())
}

pub fn Game.marriage_under(self, versions: Versions) -> Marriage {
  // Whatever is signed, it meets this betrothal's own weather and its own two realms.
  claim result.versions == versions
  claim every i, page in result.pages { page.dispute.event == forty_years(@number)[i] }
  claim result == Marriage(Betrothal(@number), versions, forty_years(@number))

  Marriage(Betrothal(@number), versions, forty_years(@number))
}

pub fn Game.is_bargaining(self) -> Bool { @stage == :talks or @is_envoy_back }

// Only ask this while there is one, as there is throughout any talks.
pub fn Game.age_to_settle(self) -> Age { @settlements.size }

// The age that was being bargained over when a proposal was made.
pub fn Game.age_of_proposal(self, index: Int) -> Age {
  if @settlements.get(1) is some(settled) and settled.proposals_made <= index { return 2 }
  if @settlements.get(0) is some(settled) and settled.proposals_made <= index { return 1 }
  0
}

// Whether the envoy has heard a proposal since she last arrived.
pub fn Game.has_proposed_this_visit(self) -> Bool {
  @proposals.size > (@settlements.last()?.proposals_made else 0)
}

// Whether her standing offer is still the one that was torn up at the wedding.
pub fn Game.is_offer_torn_up(self) -> Bool {
  not @has_signed() and @settlements.first()?.proposals_made == @proposals.size
}

// The latest version that has been signed.
pub fn Game.contract(self) -> Contract? {
  claim (result is not none) == @has_signed()

  @versions().in_force(2)
}

pub fn Game.can_sign(self) -> Bool {
  // Before the wedding or after an elopement, any offer will do, however few exchanges are left.
  claim if not @has_signed() { result == @is_bargaining() }

  @is_bargaining() and @contract() != @talks().offer
}

pub fn Game.redraft(edit self, package: Contract) {
  claim identical(self, Game { ..old self, draft: package })

  @draft = package
}

// Marks or releases an article. That spends no exchange, and touches no earlier proposal.
pub fn Game.mark(edit self, topic: Topic, is_firm: Bool) {
  claim identical(self, Game { ..old self, marks: @marks })
  claim @marks.has(topic) == (is_firm and old @marks.can_mark(topic))
  claim every other: Topic { other == topic or @marks.has(other) == old @marks.has(other) }

  @marks.set(topic, is_firm)
}

// What the envoy would hear, if the player proposed now.
pub fn Game.proposal(self) -> Proposal { Proposal { package: @draft, marks: @marks } }

pub fn Game.propose(edit self) {
  // After the wedding, nothing can be proposed until the envoy is sent for.
  claim if old @stage != :talks and not old @is_envoy_back { identical(self, old self) }

  // An exchange is spent just when that's of some use.
  spec is_useful = old @is_bargaining() and (old @talks()).obstacle(old @draft) is none
  claim @proposals.size == old @proposals.size + if is_useful { 1 } else { 0 }
  claim identical(self, Game { ..old self, proposals: @proposals })

  if @is_bargaining() and @talks().obstacle(@draft) is none { @proposals.push(@proposal()) }
}

pub fn Game.wed(edit self, is_eloping: Bool) {
  claim if old @stage != :talks { identical(self, old self) }
  claim if old @stage == :talks {
    identical(self, Game { ..old self, stage: :married, settlements: @settlements })
      and @settlements
        == [Settlement { proposals_made: @proposals.size, is_signed: not is_eloping }]
  }

  if @stage != :talks { return }
  @stage = :married
  @settlements.push(Settlement { proposals_made: @proposals.size, is_signed: not is_eloping })
}

pub fn Game.last_page(self) -> Size { leaves.last_place(@marriage().pages.size) }

// The place of the first anniversary that's unsettled. It's past the last page if there's none.
fn Game.next_anniversary(self) -> Size { leaves.opening_place(@settlements.size) }

pub fn Game.has_anniversary_left(self) -> Bool {
  if @is_envoy_back { return true }
  @stage == :married and @settlements.size < 3 and @next_anniversary() <= @last_page()
}

// Whether what's shown is an unsettled anniversary, or its talks.
pub fn Game.is_waiting(self) -> Bool {
  @is_envoy_back or (@has_anniversary_left() and @open_page() == @next_anniversary())
}

// The page that's shown, where the wedding is 0. A save may name one that can't be reached.
pub fn Game.open_page(self) -> Size {
  // No page after an unsettled anniversary is ever shown.
  claim result <= 7 * @settlements.size

  min(@pages_turned, min(@next_anniversary(), @last_page()))
}

// Turning past the last page opens the album.
pub fn Game.turn_page(edit self) {
  claim if old @is_waiting() { identical(self, old self) }
  claim if old @stage == :married and not old @is_waiting() {
    if old @open_page() == old @last_page() {
      @stage == :album
    } else {
      @stage == :married and @pages_turned == old @open_page() + 1
    }
  }

  if @stage != :married or @is_waiting() { return }
  if @open_page() < @last_page() { @pages_turned = @open_page() + 1 } else { @stage = :album }
}

pub fn Game.turn_back(edit self) {
  claim identical(self, Game { ..old self, pages_turned: @pages_turned })
  claim if old @stage == :married { @pages_turned == max(0, old @open_page() - 1) }

  if @stage == :married and @open_page() > 0 { @pages_turned = @open_page() - 1 }
}

// Any anniversaries that are left are let stand.
pub fn Game.skip_to_album(edit self) {
  claim if old @stage == :married { @stage == :album } else { identical(self, old self) }
  claim old @has_anniversary_left() or @settlements == old @settlements

  if @stage != :married { return }
  @settle_anniversary(is_signed: false)
  @settle_anniversary(is_signed: false)
  @stage = :album
}

pub fn Game.send_for_envoy(edit self) {
  spec may_send = old @has_anniversary_left() and not old @is_envoy_back
  claim may_send or identical(self, old self)
  claim if may_send {
    identical(self, Game {
      ..old self,
      is_envoy_back: true,
      draft: old @versions().terms(2),
      marks: no_marks,
    })
  }

  if not @has_anniversary_left() or @is_envoy_back { return }
  @draft = @contract() else Contract.all(:missing)
  @marks = no_marks
  @is_envoy_back = true
}

// Settles the next anniversary, and shows its page, which another tab may have turned back from.
pub fn Game.settle_anniversary(edit self, is_signed: Bool) {
  spec may_settle = old @has_anniversary_left() and (not is_signed or old @can_sign())
  claim may_settle or identical(self, old self)
  claim if may_settle {
    @settlements == old @settlements + [Settlement { proposals_made: @proposals.size, is_signed }]
      and @proposals == old @proposals
      and not @is_bargaining()
  }

  if not @has_anniversary_left() or (is_signed and not @can_sign()) { return }
  @is_envoy_back = false
  @pages_turned = @next_anniversary()
  @settlements.push(Settlement { proposals_made: @proposals.size, is_signed })
}

// So the claims on Game, that these fields stay as they are, keep the signed contract as it is.
pub proof fn the_same_choices_sign_the_same_contract(one: Game, other: Game) {
  require one.number == other.number and one.proposals == other.proposals
  require one.settlements == other.settlements
  claim one.marriage().versions == other.marriage().versions
}
