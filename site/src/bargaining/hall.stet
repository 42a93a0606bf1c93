// The screen on which the talks are held.
import ../art/scene
import ../art/sky { Sky }
import ./audience { Audience }
import ./minutes { Minutes }
import ./parchment { Parchment }
import ../play

pub view Hall() {
  <main>
    <div class="window">
      <Sky
        shown={scene.of_talks(play.draft, play.talks.exchanges_left())}
        label="The islands as your draft would have them"
      />
      <p><span>"Larkmoor (you)"</span><span>"Brume"</span></p>
    </div>
    <Audience/>
    <div class="draft"><Parchment/></div>
    <Minutes/>
  </main>
}
