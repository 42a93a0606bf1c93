// The screen on which the talks are held.
import ../art/sky { Sky }
import ./parchment { Parchment }

pub view Hall() {
  <main>
    <div class="window"><Sky/></div>
    <div class="draft"><Parchment/></div>
  </main>
}
