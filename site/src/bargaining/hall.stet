// The screen on which the talks are held.
import ../art/scene
import ../art/sky { Sky }
import ./audience { Audience }
import ./minutes { Minutes }
import ./parchment { Parchment }
import ../play

pub view Hall() {
  live shown = if play.is_envoy_back {
    scene.of_anniversary(play.draft)
  } else {
    scene.of_talks(play.draft, play.talks.exchanges_left())
  }

  <main>
    <div class="window">
      <Sky shown={@shown} label="The islands as your draft would have them"/>
      <p><span>"Larkmoor (you)"</span><span>"Brume"</span></p>
    </div>
    <Audience/>
    <div class="draft"><Parchment/></div>
    <Minutes/>
  </main>
}
