// The screen on which the forty years go by, a page at a time.
import ../art/scene
import ../art/sky { Sky }
import ../deed { Deed }
import ../play
import ../rules/marriage { wedding_bond }
import ../rules/pages
import ./anniversary { Anniversary }
import ./bond_chart { BondChart }
import ./controls { Controls }
import ./story { Story }

pub view Years() {
  live page = pages.at(play.life, play.open_page)
  live shown = scene.of_page(play.versions, @page)
  live episodes_told = pages.episodes_by(play.open_page)
  live bond = play.life.episodes.get(@episodes_told - 1)?.bond else wedding_bond

  <main>
    <div class="window"><Sky shown={@shown} label="The married islands"/></div>
    <div class="paper" aria-live="polite">
      <div class="page" key={play.open_page}>
        match @page {
          :wedding => <Wedding/>
          :anniversary(age) => <Anniversary age={age}/>
          :episode(episode) => <Story episode={episode}/>
        }
      </div>
    </div>
    <Controls/>
    <section>
      <h3 class="eyebrow">"The bond stands at {@bond}"</h3>
      <BondChart episodes={play.life.episodes[..@episodes_told]}/>
    </section>
  </main>
}

view Wedding() {
  <p class="eyebrow">"The wedding day"</p>
  <h2 class="page-title">"With a Slight Bump"</h2>
  if play.versions.in_force(0) is some(terms) {
    <p>
      "The islands touch, and Wren and Osric are married on the new bridge. The contract goes in a drawer, where everyone hopes that it will stay."
    </p>
    <div class="drawer"><Deed terms={terms}/></div>
  } else {
    <p>
      "The islands touch, and Wren and Osric are married on the new bridge before the lawyers can get their boots on. "
      "There is no contract. The envoy’s offer is thrown as confetti, and everyone says that love will find a way."
    </p>
  }
}
