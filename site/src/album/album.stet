// The anniversary album, which is the last screen.
import ../art/scene
import ../art/sky { Sky }
import ../married/story { Story }
import ../play
import ./finale { Finale }

pub view Album() {
  <main>
    <Finale/>
    <Photographs/>
  </main>
}

view Photographs() {
  <div class="photographs">
    for i, told in play.life.pages key i {
      <div class="paper">
        <div class="photograph still">
          <Sky
            shown={scene.of_page(play.life.signed, told)}
            label="The islands in year {told.dispute.event.year}"
          />
        </div>
        <Story told={told}/>
      </div>
    }
  </div>
}
