// How the marriage ended, and how it compares with the best that plain words could have won.
import widgets/dialog
import ../art/scene
import ../art/sky { Sky }
import ../married/bond_chart { BondChart }
import ../play
import ../rules/almanac { all_ages }
import ../rules/verdict

pub view Finale() {
  live ending = play.life.ending()
  live mood = play.parties.queen.mood_at(play.life.favor(play.parties.queen))
  live cause = match play.versions.first_signed() {
    none => "elopement"
    some(0) => "contract"
    some(_) => "elopement and the contract"
  }

  <div class="finale">
    <div class="window">
      <Sky
        shown={scene.of_ending(play.versions.terms(play.life.last_age()), @ending)}
        label="The islands at the end"
      />
    </div>
    <section class="paper">
      <header>
        <p class="eyebrow">"After {play.life.years()} years"</p>
        <h2 class="headline">{verdict.title(@ending)}</h2>
      </header>
      <p>{verdict.closing(@ending)}</p>
      <Tally/>
      <p class="epitaph">
        "The {@cause} left your Queen {@mood.name}. {verdict.epitaph(@mood, @ending)}"
      </p>
      <footer>
        <button class="primary" on.click={await negotiate_again()}>"Negotiate again"</button>
        <small>"You’ll meet the same envoy, and the same storms."</small>
      </footer>
    </section>
    <figure>
      <BondChart episodes={play.life.episodes} rival={play.best_life.episodes}/>
      <figcaption>
        if play.parties.is_best_throughout(play.versions) {
          "You found the best bargain for your Queen that could be had in plain words."
          match all_ages.count(age => play.versions.terms(age) == play.parties.best_bargain) {
            3 => {}
            0 => " The dashed line is the bond under another that pleases her as much."
            else => " You found more than one, and the dashed line is the bond under just one of them."
          }
        } else {
          "The dashed line is the bond under your Queen’s best bargain in plain words."
        }
      </figcaption>
    </figure>
  </div>
}

// On a phone this button can appear under a finger that's still turning pages, so it asks first.
fn negotiate_again() {
  asked_about = play.game
  if await dialog.confirm(
    "Turn back the years?",
    detail: "This album will be lost.",
    accept: "Turn back",
  ) {
    play.make_as_of(asked_about, :negotiate_again)
  }
}

view Tally() {
  live quarrels = play.life.episodes.count(episode => episode.temper.is_quarrel)

  <dl class="tally">
    <div><dt>"Accommodations"</dt><dd>"{play.life.episodes.size - @quarrels}"</dd></div>
    <div><dt>"Quarrels"</dt><dd>"{@quarrels}"</dd></div>
    <div><dt>"Final bond"</dt><dd>"{play.life.bond()}"</dd></div>
  </dl>
}
