// The screen on which the forty years go by, a page at a time.
import ../art/scene
import ../art/sky { Sky }
import ../deed { Deed }
import ../play
import ../rules/marriage { wedding_bond }
import ./bond_chart { BondChart }
import ./controls { Controls }
import ./story { Story }

pub view Years() {
  live told = play.life.pages.get(play.pages_turned - 1)
  live shown = match @told {
    some(latest) => scene.of_page(play.versions, latest)
    none => scene.of_wedding(play.versions.terms(0))
  }

  <main>
    <div class="window"><Sky shown={@shown} label="The married islands"/></div>
    <div class="paper" aria-live="polite">
      <div class="leaf" key={play.pages_turned}>
        if @told is some(latest) { <Story told={latest}/> } else { <Wedding/> }
      </div>
    </div>
    <Controls/>
    <section>
      <h3 class="eyebrow">"The bond stands at {@told?.bond else wedding_bond}"</h3>
      <BondChart pages={play.life.pages[..play.pages_turned]}/>
    </section>
  </main>
}

view Wedding() {
  <p class="eyebrow">"The wedding day"</p>
  <h2>"With a Slight Bump"</h2>
  if play.signed_contract is some(terms) {
    <p>
      "The islands touch, and Wren and Osric are married on the new bridge. The contract goes in a drawer, where everyone hopes that it will stay."
    </p>
    <div class="drawer"><Deed terms={terms}/></div>
  } else {
    <p>
      "The islands touch, and Wren and Osric are married on the new bridge before the lawyers can get their boots on. "
      "There is no contract. The envoy’s offer is thrown as confetti, and everyone says that love will find a way."
    </p>
  }
}
