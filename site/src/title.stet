// The first screen, which sets the scene and chooses a betrothal.
import ./art/scene { Scene }
import ./art/sky { Sky }
import ./play
import ./rules/betrothal { Number, max_number }

pub view Title() {
  var number: Number? = 1 + Random.below(max_number)

  <main class="title">
    <div class="vista">
      <h1><small>"The Marriage of "</small>"Two Islands"</h1>
      <Sky shown={Scene { distance: 230 }} label="Two floating islands"/>
    </div>
    <form class="paper" on.submit={if @number is some(chosen) { play.make(:begin(chosen)) }}>
      <p class="lead">
        "Sunny Larkmoor and foggy Brume are drifting together, so Princess Wren is to marry Prince Osric. "
        "They are quite fond of each other. The rest is paperwork, and you speak for Larkmoor."
      </p>
      <ol>
        <li>
          <b>"Bargain"</b>
          "You have twelve exchanges, for life, to learn what Brume’s envoy secretly wants."
        </li>
        <li>
          <b>"Sign"</b>"Please your Queen with a shrewd trade, or with words that mean nothing."
        </li>
        <li><b>"Live with it"</b>"Forty years of storms and births will quote you exactly."</li>
      </ol>
      <div class="start">
        <label>"Betrothal no." <input inputmode="numeric" value={edit @number}/></label>
        <button class="primary" disabled={@number is none}>"Receive the envoy"</button>
      </div>
      <small>"Each number from 1 to 9999 has its own envoy and its own weather."</small>
    </form>
  </main>
}
