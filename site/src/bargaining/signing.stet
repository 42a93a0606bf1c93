// The last look at the envoy's offer before it's signed.
import widgets/dialog
import ../deed { Deed }
import ../play

pub view Signing(on.close) {
  live offer = play.talks.offer
  live changed = @offer.differences(play.shown.contract() else @offer)

  <dialog.Dialog class="paper" aria-label="Sign the contract" on.close={on.close()}>
    // If the focus began on a button, a short window would open scrolled down to it.
    <h2 tabindex="-1" autofocus>"Read it before you sign"</h2>
    <Deed terms={@offer}/>
    <p class="caution">
      if play.draft != @offer { <b>"This is her offer, and not your draft. "</b> }
      if not @changed.is_empty() {
        "The codicil changes: {@changed.map(topic => topic.title).join(", ")}. "
      }
      if play.is_envoy_back { "If it lasts, your" } else { "Your" }
      " Queen will be {play.mood_for(@offer).name}."
    </p>
    <footer>
      if not play.is_envoy_back {
        <button class="link" on.click={await elope()}>"Marry with no contract"</button>
      }
      <button on.click={on.close()}>"Not yet"</button>
      <button class="primary" disabled={not play.can_sign} on.click={play.make(:sign)}>
        "Sign and seal"
      </button>
    </footer>
  </dialog.Dialog>
}

fn elope() {
  asked_about = play.shown
  detail = "All six articles will be left out, and open to any reading."
  if await dialog.confirm(
    "Tear up her offer?",
    detail: detail,
    accept: "Tear it up",
    is_destructive: true,
  ) {
    play.make_as_of(asked_about, :elope)
  }
}
