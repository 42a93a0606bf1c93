import widgets/dialog
import widgets/tooltips
import ./album/album { Album }
import ./bargaining/hall { Hall }
import ./married/years { Years }
import ./play
import ./title { Title }

// No game is thrown away, and no offer torn up, until the player has said yes to a question.
claim before play.leave(_) { dialog.confirm returned true }
claim before play.negotiate_again(_) { dialog.confirm returned true }
claim before play.elope(_) { dialog.confirm returned true }

view Page() {
  task start_each_page_at_its_top {
    restart on play.stage, play.pages_turned

    Window.scroll_to("top")
  }

  <div id="top" class="storybook light">
    match play.stage {
      :title => <Title/>
      :talks => <Frame><Hall/></Frame>
      :married => <Frame><Years/></Frame>
      :album => <Frame><Album/></Frame>
    }
    <dialog.ConfirmDialog/>
    <tooltips.Tooltips/>
  </div>
}

view Frame(children: view()) {
  <div class="frame">
    <header>
      <h1>"The Marriage of Two Islands"</h1>
      <span>"Betrothal no. {play.number}"</span>
      <button class="link" on.click={await leave()}>"New betrothal"</button>
    </header>
    children()
  </div>
}

fn leave() {
  asked_about = play.number
  detail = "Its talks, its contract and its album will be lost."
  if await dialog.confirm("Leave this betrothal?", detail: detail, accept: "Leave it") {
    play.leave(asked_about)
  }
}
