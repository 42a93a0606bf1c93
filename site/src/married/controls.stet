// The buttons that turn the pages, or let them turn by themselves.
import icons { Icon }
import widgets/dialog
import ../play

const reading_time = 14s

pub view Controls() {
  var is_playing = false
  live is_last = play.open_page == play.game.last_page()
  live is_turning = @is_playing and not play.is_waiting

  task turn_pages {
    run while @is_turning
    restart on play.open_page

    await sleep(reading_time)
    play.make(:turn_page)
  }

  <nav aria-label="The years">
    <button
      class="icon"
      aria-label="Back"
      disabled={play.open_page == 0}
      on.click={play.make(:turn_back)}
    >
      <Icon name={icons.chevron_left}/>
    </button>
    <button
      id="turn"
      class="primary"
      autofocus
      disabled={play.is_waiting}
      on.click={play.make(:turn_page)}
    >
      if @is_last { "Open the album" } else { "Turn the page" }
      if @is_turning {
        <i key={play.open_page} style.animation-duration="{reading_time.ms()}ms"></i>
      }
    </button>
    <button class="toggle" on.click={@is_playing = not @is_playing}>
      if @is_playing { <Icon name={icons.pause}/>"Pause" } else { <Icon name={icons.play}/>"Play" }
    </button>
    <button
      class="icon"
      aria-label="Skip to the album"
      data-tip="Skip to the album"
      on.click={await skip_to_album()}
    >
      <Icon name={icons.skip_forward}/>
    </button>
  </nav>
}

fn skip_to_album() {
  asked_about = play.game
  detail = "Things will stand as they are, and your chance to bargain at any anniversary that’s left will be lost."
  if not asked_about.has_anniversary_left() {
    play.make(:skip_to_album)
  } else if await dialog.confirm("Skip to the album?", detail: detail, accept: "Let them stand") {
    play.make_as_of(asked_about, :skip_anniversaries)
  }
}
