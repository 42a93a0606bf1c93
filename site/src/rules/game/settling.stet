// Settling the wedding and each anniversary for good, with a signing or without one.
part of game

// The first age that's unsettled, which is the one that any talks are about. Once all three are
// settled there's no such age, and this panics.
pub fn Game.age_to_settle(self) -> Age { @settlements.size }

// If her standing offer is the contract in force, there's nothing to sign.
pub fn Game.is_offer_in_force(self) -> Bool { @versions().latest() == @talks().offer }

pub fn Game.can_sign(self) -> Bool {
  // Before the wedding or after an elopement, any offer will do, however few exchanges are left.
  claim if not @has_signed() { result == @is_bargaining() }

  @is_bargaining() and not @is_offer_in_force()
}

// A wedding at which nothing is signed is an elopement.
pub fn Game.wed(edit self, is_signed: Bool) {
  claim if old @stage != :talks { identical(self, old self) }
  claim if old @stage == :talks {
    identical(self, Game { ..old self, stage: :married, settlements: @settlements })
      and @settlements == [Settlement { proposals_made: @proposals.size, is_signed }]
  }

  if @stage != :talks { return }
  @stage = :married
  @settlements.push(Settlement { proposals_made: @proposals.size, is_signed })
}

// The page of the first anniversary that's unsettled. It's past the last page if there's none.
fn Game.next_anniversary(self) -> Size { pages.opening(@settlements.size) }

pub fn Game.has_anniversary_left(self) -> Bool {
  if @is_envoy_back { return true }
  @stage == :married and @settlements.size < 3 and @next_anniversary() <= @last_page()
}

// Settles the next anniversary, and shows its page, which another tab may have turned back from.
pub fn Game.settle_anniversary(edit self, is_signed: Bool) {
  spec may_settle = old @has_anniversary_left() and (not is_signed or old @can_sign())
  claim may_settle or identical(self, old self)
  claim if may_settle {
    @settlements == old @settlements + [Settlement { proposals_made: @proposals.size, is_signed }]
      and @proposals == old @proposals
      and not @is_bargaining()
  }

  if not @has_anniversary_left() or (is_signed and not @can_sign()) { return }
  @is_envoy_back = false
  @pages_turned = @next_anniversary()
  @settlements.push(Settlement { proposals_made: @proposals.size, is_signed })
}
