// The anniversary album, which is the last screen.
import widgets/tabs
import ../art/scene
import ../art/sky { Sky }
import ../deed { Deed }
import ../married/story { Story }
import ../play
import ./finale { Finale }
import ./secret_papers { SecretPapers }

table Part    | label: Str {
  photographs | "The album"
  contract    | "The contract"
  secrets     | "Her secrets"
}

pub view Album() {
  var part = Part.photographs

  <main>
    <Finale/>
    <div class="dividers dark">
      <tabs.Tabs
        id="keepsakes"
        aria-label="Keepsakes"
        items={Part.all}
        selected={@part}
        on.select={@part = value}
      >
        view label(item) { {item.label} }
      </tabs.Tabs>
    </div>
    <tabs.Panel id="keepsakes">
      match @part {
        :photographs => <Photographs/>
        :contract => <div class="paper contract"><Deed terms={play.life.signed}/></div>
        :secrets => <SecretPapers/>
      }
    </tabs.Panel>
  </main>
}

view Photographs() {
  <div class="photographs">
    for i, told in play.life.pages key i {
      <div class="paper">
        <div class="photograph still">
          <Sky
            shown={scene.of_page(play.life.signed, told)}
            label="The islands in year {told.dispute.event.year}"
          />
        </div>
        <Story told={told}/>
        <p class="caption eyebrow">"The bond stood at {told.bond}"</p>
      </div>
    }
  </div>
}
