import widgets/tooltips
import ./bargaining/hall { Hall }
import ./play
import ./title { Title }

view Page() {
  <div class="storybook light">
    match play.stage {
      :title => <Title/>
      else => <Frame><Hall/></Frame>
    }
    <tooltips.Tooltips/>
  </div>
}

view Frame(children: view()) {
  <div class="frame">
    <header>
      <h1>"The Marriage of Two Islands"</h1>
      <span>"Betrothal no. {play.number}"</span>
    </header>
    children()
  </div>
}
