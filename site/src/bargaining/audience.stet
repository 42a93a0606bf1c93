// The envoy's side of the table: her face, her answer and her standing offer.
import ../art/portrait { Portrait }
import ../play
import ../rules/speech
import ../rules/talks { Exchange }
import ../term_tag { TermTag }
import ./signing { Signing }

pub view Audience() {
  live last = play.talks.exchanges.last()

  <section id="envoy" class="paper" aria-label="The envoy">
    <div class="likeness"><Portrait reaction={@last?.reaction}/></div>
    <div class="answer" role="status">
      <h2 class="eyebrow">
        if @last is some(exchange) {
          "Exchange {play.talks.exchanges.size} · "
          <b class.yes={exchange.reaction.is_yes}>{exchange.reaction.label}</b>
        } else {
          "Dame Isolde Murk, envoy of Brume"
        }
      </h2>
      <p class="speech" key={play.talks.exchanges.size}>"“{speech.latest(play.talks)}”"</p>
      if @last is some(exchange) and not exchange.reaction.is_yes {
        <Amendments exchange={exchange}/>
      }
    </div>
    <StandingOffer/>
  </section>
}

view Amendments(exchange: Exchange) {
  <div class="amendments">
    for topic in exchange.offer.differences(exchange.proposal) {
      <TermTag topic={topic} term={exchange.offer.term(topic)}/>
    }
  </div>
}

view StandingOffer() {
  var is_signing = false
  live offer = play.talks.offer
  live is_time = play.draft == @offer or play.talks.exchanges_left() == 0

  <footer>
    <small>"Her offer leaves your Queen " <b>{play.parties.queen.mood(@offer).name}</b>"."</small>
    <button class="small" disabled={play.draft == @offer} on.click={play.make(:redraft(@offer))}>
      "Copy to draft"
    </button>
    <button class="small" class.primary={@is_time} on.click={@is_signing = true}>
      "Sign her offer"
    </button>
  </footer>
  if @is_signing { <Signing on.close={@is_signing = false}/> }
}
