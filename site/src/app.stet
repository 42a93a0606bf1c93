import widgets/dialog
import widgets/tooltips
import ./album/album { Album }
import ./bargaining/hall { Hall }
import ./married/years { Years }
import ./play
import ./title { Title }

view Page() {
  <div class="storybook light">
    match play.stage {
      :title => <Title/>
      :talks => <Frame><Hall/></Frame>
      :married => <Frame><Years/></Frame>
      :album => <Frame><Album/></Frame>
    }
    <dialog.ConfirmDialog/>
    <tooltips.Tooltips/>
  </div>
}

view Frame(children: view()) {
  <div class="frame">
    <header>
      <h1>"The Marriage of Two Islands"</h1>
      <span>"Betrothal no. {play.number}"</span>
    </header>
    children()
  </div>
}
