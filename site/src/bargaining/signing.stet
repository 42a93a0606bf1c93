// The last look at the envoy's offer before it's signed.
import widgets/dialog
import ../deed { Deed }
import ../play
import ../rules/game { Game }
import ../rules/queen { Mood }

// How things stood when the dialog was opened. It shows nothing else, and signs nothing else.
data Occasion { seen: Game, mood: Mood }

var occasion: Occasion? = none

pub fn open() {
  @occasion = Occasion { seen: play.game, mood: play.mood_for(play.talks.offer) }
}

fn close() { @occasion = none }

// The page draws this on every screen, so that it stays open even if another tab ends the talks.
pub view Signing() {
  Occasion { seen, mood } = @occasion else return
  offer = seen.talks().offer
  changed = offer.differences(seen.versions().latest() else offer)

  <dialog.Dialog class="paper" aria-label="Sign the contract" on.close={close()}>
    // If the focus began on a button, a short window would open scrolled down to it.
    <h2 class="sheet-title" tabindex="-1" autofocus>"Read it before you sign"</h2>
    <Deed terms={offer}/>
    <p class="caution">
      if seen.draft != offer { <b>"This is her offer, and not your draft. "</b> }
      if not changed.is_empty() {
        "The codicil changes: {changed.map(topic => topic.title).join(", ")}. "
      }
      if seen.is_envoy_back { "If it lasts, your" } else { "Your" }
      " Queen will be {mood.name}."
    </p>
    <footer>
      if not seen.is_envoy_back {
        <button class="link" on.click={await elope(seen)}>"Marry with no contract"</button>
      }
      <button on.click={close()}>"Not yet"</button>
      <button class="primary" on.click={seal(seen)}>"Sign and seal"</button>
    </footer>
  </dialog.Dialog>
}

fn seal(take seen: Game) {
  close()
  play.make_as_of(seen, :sign)
}

fn elope(take seen: Game) {
  detail = "All six articles will be left out, and open to any reading."
  if await dialog.confirm(
    "Tear up her offer?",
    detail: detail,
    accept: "Tear it up",
    is_destructive: true,
  ) {
    close()
    play.make_as_of(seen, :elope)
  }
}
