// The screen on which the forty years go by, a page at a time.
import icons { Icon }
import ../art/scene
import ../art/sky { Sky }
import ../deed { Deed }
import ../play
import ../rules/marriage { wedding_bond }
import ./bond_chart { BondChart }
import ./story { Story }

pub view Years() {
  live told = play.life.pages.get(play.pages_turned - 1)
  live shown = match @told {
    some(latest) => scene.of_page(play.life.signed, latest)
    none => scene.of_wedding(play.life.signed)
  }

  <main>
    <div class="window"><Sky shown={@shown} label="The married islands"/></div>
    <div class="paper" aria-live="polite">
      <div class="leaf" key={play.pages_turned}>
        if @told is some(latest) { <Story told={latest}/> } else { <Wedding/> }
      </div>
    </div>
    <Controls/>
    <section>
      <h3 class="eyebrow">"The bond stands at {@told?.bond else wedding_bond}"</h3>
      <BondChart pages={play.life.pages[..play.pages_turned]}/>
    </section>
  </main>
}

view Wedding() {
  <p class="eyebrow">"The wedding day"</p>
  <h2>"With a Slight Bump"</h2>
  <p>
    "The islands touch, and Wren and Osric are married on the new bridge. The contract goes in a drawer, where everyone hopes that it will stay."
  </p>
  <div class="drawer"><Deed terms={play.life.signed}/></div>
}

view Controls() {
  live is_last = play.pages_turned >= play.life.pages.size

  <nav aria-label="The years">
    <button
      class="icon"
      aria-label="Back"
      disabled={play.pages_turned == 0}
      on.click={play.turn_back()}
    >
      <Icon name={icons.chevron_left}/>
    </button>
    <button class="primary" autofocus on.click={play.turn_page()}>
      if @is_last { "Open the album" } else { "Turn the page" }
    </button>
    <button
      class="icon"
      aria-label="Skip to the album"
      data-tip="Skip to the album"
      on.click={play.skip_to_album()}
    >
      <Icon name={icons.skip_forward}/>
    </button>
  </nav>
}
