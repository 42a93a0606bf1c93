// The envoy's side of the table: her face, her answer and her standing offer.
import ../art/portrait { Portrait }
import ../play
import ../rules/speech
import ../rules/talks { Exchange }
import ../term_tag { TermTag }

pub view Audience() {
  live last = play.talks.exchanges.last()

  <section id="envoy" class="paper" aria-label="The envoy">
    <div class="likeness"><Portrait reaction={@last?.reaction}/></div>
    <div class="answer" role="status">
      <h2 class="eyebrow">
        if @last is some(exchange) {
          "Exchange {play.talks.exchanges.size} · "
          <b class.yes={exchange.reaction.is_yes}>{exchange.reaction.label}</b>
        } else {
          "Dame Isolde Murk, envoy of Brume"
        }
      </h2>
      <p class="speech" key={play.talks.exchanges.size}>"“{speech.latest(play.talks)}”"</p>
      if @last is some(exchange) and not exchange.reaction.is_yes {
        <Amendments exchange={exchange}/>
      }
    </div>
    <StandingOffer/>
  </section>
}

view Amendments(exchange: Exchange) {
  <div class="amendments">
    for topic in exchange.offer.differences(exchange.proposal) {
      <TermTag topic={topic} term={exchange.offer.term(topic)}/>
    }
  </div>
}

view StandingOffer() {
  live offer = play.talks.offer

  <footer>
    <small>"Her offer leaves your Queen " <b>{play.parties.queen.mood(@offer).name}</b>"."</small>
    <button class="small" disabled={play.draft == @offer} on.click={play.redraft(@offer)}>
      "Copy to draft"
    </button>
  </footer>
}
