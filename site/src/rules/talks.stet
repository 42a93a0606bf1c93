// The negotiation: up to twelve proposals, and the envoy's answer to each.
import ./contract { Contract, Topic }
import ./counteroffer { counteroffer, respects_marks }
import ./envoy { Envoy, Hint, Reaction }
import ./marks { Marks, no_marks }

pub const max_exchanges = 12

const opening_reserve = 18

// `offer` is her standing offer once she has answered.
pub data Exchange {
  proposal: Contract,
  marks: Marks,
  reaction: Reaction,
  hint: Hint?,
  offer: Contract,
}

// The marked article that she amended all the same, since she couldn't afford both.
pub fn Exchange.overruled(self) -> Topic? {
  @offer.differences(@proposal).first_where(topic => @marks.has(topic))
}

pub type Talks {
  pub readonly envoy: Envoy,
  pub readonly offer: Contract,
  pub readonly exchanges: List<Exchange>,
}
  claim @exchanges.size <= 12
  claim @envoy.accepts(@offer)
  claim every exchange in @exchanges {
    exchange.reaction.is_yes == @envoy.accepts(exchange.proposal) and @envoy.accepts(exchange.offer)
  }
  // How warmly she answers doesn't depend on the exchange either, or on its marks.
  claim every exchange in @exchanges { exchange.reaction == @envoy.reaction(exchange.proposal) }
  // A hint is about its own exchange's proposal, so nothing that's said later can change it.
  claim every exchange in @exchanges { exchange.hint == @envoy.hint(exchange.proposal) }
  claim every exchange in @exchanges {
    respects_marks(exchange.offer, exchange.proposal, exchange.marks, @envoy)
  }
  // Her standing offer is the one in the latest minutes, and a yes takes the proposal as it stands.
  claim if @exchanges.last() is some(latest) { @offer == latest.offer }
  claim every exchange in @exchanges {
    not exchange.reaction.is_yes or exchange.offer == exchange.proposal
  }

pub fn Talks.new(envoy: Envoy) -> Talks {
  claim result.envoy == envoy and result.exchanges.is_empty()
  claim never panics
  claim terminates

  offer = counteroffer(envoy, Contract.all(:even), opening_reserve, false)
  Talks { envoy, offer, exchanges: [] }
}

pub fn Talks.exchanges_left(self) -> Size { max_exchanges - @exchanges.size }

// Why proposing a draft would be no use.
pub type Obstacle = out_of_time | already_offered | already_refused

pub fn Talks.obstacle(self, draft: Contract) -> Obstacle? {
  spec was_refused = not @envoy.accepts(draft) and any past in @exchanges { past.proposal == draft }
  claim (result is none) == (@exchanges.size < 12 and draft != @offer and not was_refused)
  claim if result == Obstacle.out_of_time { @exchanges.size == 12 }
  claim if result == Obstacle.already_offered { draft == @offer }
  claim if result == Obstacle.already_refused { was_refused }

  if @exchanges_left() == 0 { return Obstacle.out_of_time }
  if draft == @offer { return Obstacle.already_offered }
  if @exchanges.any(past => past.proposal == draft and not past.reaction.is_yes) {
    return Obstacle.already_refused
  }

  none
}

// A proposal that she accepts becomes her standing offer. One that she refuses gets a counteroffer,
// which is more generous the closer the islands are. Returns none if the talks are over.
pub fn Talks.propose(edit self, proposal: Contract, marks: Marks = no_marks) -> Reaction? {
  // She always has an answer, and a counteroffer if it's no.
  claim never panics
  claim terminates

  claim @envoy == old @envoy
  claim (result is none) == (old @exchanges.size == 12)
  claim if result is none { identical(self, old self) }
  claim if result is some(reaction) {
    @exchanges
      == old @exchanges
        + [Exchange { proposal, marks, reaction, hint: @envoy.hint(proposal), offer: @offer }]
  }

  claim if result is some(reaction) and reaction.is_yes { @offer == proposal }

  // She never rejects her standing offer, or one that she made in an earlier exchange.
  claim if result is some(reaction) and proposal == old @offer { reaction.is_yes }
  claim if result is some(reaction) {
    every earlier in old @exchanges { earlier.offer != proposal or reaction.is_yes }
  }

  // She never changes her mind about a package.
  claim if result is some(reaction) {
    every earlier in old @exchanges {
      earlier.proposal != proposal or earlier.reaction.is_yes == reaction.is_yes
    }
  }

  if @exchanges_left() == 0 { return none }
  reaction = @envoy.reaction(proposal)
  @offer = if reaction.is_yes {
    proposal
  } else {
    reserve = @exchanges_left() - 1
    counteroffer(@envoy, proposal, reserve, is_fudging(@exchanges.size + 1), marks: marks)
  }

  @exchanges.push(Exchange {
    proposal,
    marks,
    reaction,
    hint: @envoy.hint(proposal),
    offer: @offer,
  })

  reaction
}

// She reaches for vague words now and then, and always when time is short.
fn is_fudging(exchange_number: Int) -> Bool { exchange_number % 3 == 2 or exchange_number >= 10 }
