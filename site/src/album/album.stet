// The anniversary album, which is the last screen.
import widgets/tabs
import ../art/scene
import ../art/sky { Sky }
import ../deed { Codicil, Deed }
import ../married/anniversary { Anniversary }
import ../married/ledger { Ledger }
import ../married/story { Story }
import ../play
import ../rules/almanac { Age, opening_year }
import ../rules/pages { Page }
import ./finale { Finale }
import ./secret_papers { SecretPapers }

type Part = photographs | contract | secrets

table title(part: Part, is_signed: Bool) -> Str {
  :photographs | _     => "The album"
  :contract    | true  => "The contract"
  :contract    | false => "The confetti"
  :secrets     | _     => "Her secrets"
}

pub view Album() {
  var part = Part.photographs

  <main>
    <Finale/>
    <div class="dividers dark">
      <tabs.Tabs
        id="keepsakes"
        aria-label="Keepsakes"
        items={Part.all}
        selected={@part}
        on.select={@part = value}
      >
        view label(item) { {title(item, play.game.has_signed())} }
      </tabs.Tabs>
    </div>
    <tabs.Panel id="keepsakes">
      match @part {
        :photographs => <Photographs/>
        :contract => <Keepsakes/>
        :secrets => <SecretPapers/>
      }
    </tabs.Panel>
  </main>
}

view Keepsakes() {
  <div class="keepsakes">
    if play.versions.signed[0] is none {
      <p class="paper confetti">
        if not play.game.has_signed() { "There is no contract. " }
        "Pressed between these pages is a handful of confetti, which used to be the envoy’s offer. "
        "She has written twice to ask for it back."
      </p>
    }
    for age in play.versions.ages_signed() { <Version age={age}/> }
  </div>
}

view Version(age: Age) {
  terms = play.versions.terms(age)

  <section class="paper contract">
    if play.versions.is_first_contract(age) {
      if age > 0 {
        <h2 class="page-title">"The Contract of Year {opening_year(age)}"</h2>
      }
      <Deed terms={terms}/>
    } else {
      <h2 class="page-title">"The Codicil of Year {opening_year(age)}"</h2>
      <Codicil terms={terms} changed={play.versions.amended_in(age)}/>
    }
  </section>
}

view Photographs() {
  <div class="photographs">
    for page_number in 1..=play.game.last_page() {
      page = pages.at(play.life, page_number)
      <div class="paper">
        match page {
          :wedding => {}
          :anniversary(age) => {
            <Photograph page={page} year={opening_year(age)}/>
            <Anniversary age={age}/>
          }
          :episode(episode) => {
            <Photograph page={page} year={episode.dispute.event.year}/>
            <Story episode={episode}/>
            <p class="caption eyebrow">"The bond stood at {episode.bond}"</p>
          }
        }
      </div>
    }
    <FinalLedger/>
  </div>
}

view Photograph(page: Page, year: Int) {
  <div class="photograph still">
    <Sky shown={scene.of_page(play.versions, page)} label="The islands in year {year}"/>
  </div>
}

view FinalLedger() {
  <section class="paper final">
    <h2 class="page-title">"The Final Ledger"</h2>
    <p>
      "The clerks total what each article did to the bond, rule two lines under it, and go home."
    </p>
    <Ledger episodes={play.life.episodes}/>
  </section>
}
