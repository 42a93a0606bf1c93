import widgets/dialog
import widgets/toasts
import widgets/tooltips
import ./album/album { Album }
import ./bargaining/hall { Hall }
import ./bargaining/signing { Signing }
import ./married/years { Years }
import ./play
import ./rules/moves
import ./title { Title }

// No game is thrown away, and no offer torn up, until the player has said yes to that move's own
// question, which says what will be lost.
claim before moves.make(_, seen, move) {
  match move {
    :negotiate_again => was_agreed("Turn back the years?", "This album will be lost.")
    :leave if seen.has_signed() =>
      was_agreed("Leave this betrothal?", "Its talks, its contract and its album will be lost.")
    :leave => was_agreed("Leave this betrothal?", "Its talks and its album will be lost.")
    :elope => was_agreed(
      "Tear up her offer?",
      "All six articles will be left out, and open to any reading.",
    )
    :skip_anniversaries => was_agreed(
      "Skip to the album?",
      "Things will stand as they are, and your chance to bargain at any anniversary that’s left will be lost.",
    )
    else => not moves.needs_a_yes(move)
  }
}

spec fn was_agreed(question: Str, loss: Str) -> Bool {
  dialog.confirm(title: question, detail: loss) returned true
}

// The game can change while a dialog is open, and `play.make` acts on the game as it is now. So a
// move that's agreed to in a dialog has to go through `play.make_as_of` instead.
claim before play.make(move) { move != :sign and not moves.needs_a_yes(move) }

// Only the function that makes a move can save, so the code that reports a refusal can't.
claim never uses Storage.set except [play.make_and_save]

view Page() {
  task start_each_page_at_its_top {
    restart on play.stage, play.is_envoy_back, play.open_page

    Window.scroll_to("top")
  }

  <div id="top" class="storybook light">
    match play.stage {
      :title => <Title/>
      :talks => <Frame><Hall/></Frame>
      :married if play.is_envoy_back => <Frame><Hall/></Frame>
      :married => <Frame><Years/></Frame>
      :album => <Frame><Album/></Frame>
    }
    <Signing/>
    <dialog.ConfirmDialog/>
    <toasts.ToastList/>
    <tooltips.Tooltips/>
  </div>
}

view Frame(children: view()) {
  <div class="frame">
    <header>
      <h1 class="headline">"The Marriage of Two Islands"</h1>
      <span>"Betrothal no. {play.number}"</span>
      <button class="link" on.click={await leave()}>"New betrothal"</button>
    </header>
    children()
  </div>
}

fn leave() {
  asked_about = play.game
  detail = if asked_about.has_signed() {
    "Its talks, its contract and its album will be lost."
  } else {
    "Its talks and its album will be lost."
  }

  if await dialog.confirm("Leave this betrothal?", detail: detail, accept: "Leave it") {
    play.make_as_of(asked_about, :leave)
  }
}
