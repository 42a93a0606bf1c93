// The envoy's side of the table: her face, her answer and her standing offer.
import ../art/portrait { Portrait }
import ../play
import ../rules/speech
import ../rules/talks { Exchange }
import ../term_tag { TermTag }
import ./signing

pub view Audience() {
  live has_just_returned = play.is_envoy_back and not play.game.has_proposed_this_visit()
  live last = if @has_just_returned { none } else { play.talks.exchanges.last() }
  live said = if @has_just_returned {
    speech.on_return(play.game)
  } else {
    speech.latest(play.talks)
  }

  <section id="envoy" class="paper" aria-label="The envoy">
    <div class="likeness"><Portrait reaction={@last?.reaction}/></div>
    <div class="answer" role="status">
      <h2 class="eyebrow">
        if @last is some(exchange) {
          "Exchange {play.talks.exchanges.size} · "
          <b class.yes={exchange.reaction.is_yes}>{exchange.reaction.label}</b>
        } else {
          "Dame Isolde Murk, envoy of Brume"
        }
      </h2>
      <p class="speech" key={play.talks.exchanges.size}>"“{@said}”"</p>
      if @last is some(exchange) and not exchange.reaction.is_yes {
        <Amendments exchange={exchange}/>
      }
    </div>
    <StandingOffer/>
  </section>
}

view Amendments(exchange: Exchange) {
  <div class="amendments">
    for topic in exchange.offer.differences(exchange.proposal) {
      <TermTag topic={topic} term={exchange.offer.term(topic)}/>
    }
  </div>
}

view StandingOffer() {
  live offer = play.talks.offer
  live is_time = play.can_sign and (play.draft == @offer or play.talks.exchanges_left() == 0)

  <footer class.crowded={play.is_envoy_back}>
    <small>
      if play.can_sign { "Her offer " } else { "Her offer is the contract in force, and " }
      "leaves your Queen " <b>{play.mood_for(@offer).name}</b>"."
    </small>
    <button class="small" disabled={play.draft == @offer} on.click={play.make(:redraft(@offer))}>
      "Copy to draft"
    </button>
    <button
      class="small"
      class.primary={@is_time}
      disabled={not play.can_sign}
      on.click={signing.open()}
    >
      "Sign her offer"
    </button>
    if play.is_envoy_back {
      <button class="small" on.click={play.make(:let_stand)}>"Let things stand"</button>
    }
  </footer>
}
