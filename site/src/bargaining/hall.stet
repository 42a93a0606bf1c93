// The screen on which the talks are held.
import ../art/sky { Sky }
import ./audience { Audience }
import ./minutes { Minutes }
import ./parchment { Parchment }

pub view Hall() {
  <main>
    <div class="window"><Sky/></div>
    <Audience/>
    <div class="draft"><Parchment/></div>
    <Minutes/>
  </main>
}
