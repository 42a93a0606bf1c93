// Drafting, marking and proposing, before the wedding or at an anniversary.
part of game

pub fn Game.is_bargaining(self) -> Bool { @stage == :talks or @is_envoy_back }

pub fn Game.redraft(edit self, package: Contract) {
  claim identical(self, Game { ..old self, draft: package })

  @draft = package
}

// Marks or releases an article. That spends no exchange, and touches no earlier proposal.
pub fn Game.mark(edit self, topic: Topic, is_firm: Bool) {
  claim identical(self, Game { ..old self, marks: @marks })
  claim @marks.has(topic) == (is_firm and old @marks.can_mark(topic))
  claim every other: Topic { other == topic or @marks.has(other) == old @marks.has(other) }

  @marks.set(topic, is_firm)
}

// What the envoy would hear, if the player proposed now.
pub fn Game.proposal(self) -> Proposal { Proposal { package: @draft, marks: @marks } }

pub fn Game.propose(edit self) {
  // After the wedding, nothing can be proposed until the envoy is sent for.
  claim if old @stage != :talks and not old @is_envoy_back { identical(self, old self) }

  // An exchange is spent just when that's of some use.
  spec is_useful = old @is_bargaining() and (old @talks()).obstacle(old @draft) is none
  claim @proposals.size == old @proposals.size + if is_useful { 1 } else { 0 }
  claim identical(self, Game { ..old self, proposals: @proposals })

  if @is_bargaining() and @talks().obstacle(@draft) is none { @proposals.push(@proposal()) }
}

pub fn Game.send_for_envoy(edit self) {
  spec may_send = old @has_anniversary_left() and not old @is_envoy_back
  claim may_send or identical(self, old self)
  claim if may_send {
    identical(self, Game {
      ..old self,
      is_envoy_back: true,
      draft: old @versions().terms(@age_to_settle()),
      marks: no_marks,
    })
  }

  if not @has_anniversary_left() or @is_envoy_back { return }
  @draft = @versions().latest() else Contract.all(:missing)
  @marks = no_marks
  @is_envoy_back = true
}

// Whether the envoy has heard a proposal since she last arrived.
pub fn Game.has_proposed_this_visit(self) -> Bool {
  @proposals.size > (@settlements.last()?.proposals_made else 0)
}

// The age that was being bargained over when a proposal was made.
pub fn Game.age_of_proposal(self, index: Int) -> Age {
  if @settlements.get(1) is some(settled) and settled.proposals_made <= index { return 2 }
  if @settlements.get(0) is some(settled) and settled.proposals_made <= index { return 1 }
  0
}

// Whether her standing offer is still the one that was torn up at the wedding.
pub fn Game.is_offer_torn_up(self) -> Bool {
  not @has_signed() and @settlements.first()?.proposals_made == @proposals.size
}
