// The buttons that turn the pages, or let them turn by themselves.
import icons { Icon }
import ../play

const reading_time = 14s

pub view Controls() {
  var is_playing = false
  live is_last = play.pages_turned == play.life.pages.size

  task turn_pages {
    run while @is_playing
    restart on play.pages_turned

    await sleep(reading_time)
    play.make(:turn_page)
  }

  <nav aria-label="The years">
    <button
      class="icon"
      aria-label="Back"
      disabled={play.pages_turned == 0}
      on.click={play.make(:turn_back)}
    >
      <Icon name={icons.chevron_left}/>
    </button>
    <button class="primary" autofocus on.click={play.make(:turn_page)}>
      if @is_last { "Open the album" } else { "Turn the page" }
      if @is_playing {
        <i key={play.pages_turned} style.animation-duration="{reading_time.ms()}ms"></i>
      }
    </button>
    <button class="toggle" on.click={@is_playing = not @is_playing}>
      if @is_playing { <Icon name={icons.pause}/>"Pause" } else { <Icon name={icons.play}/>"Play" }
    </button>
    <button
      class="icon"
      aria-label="Skip to the album"
      data-tip="Skip to the album"
      on.click={play.make(:skip_to_album)}
    >
      <Icon name={icons.skip_forward}/>
    </button>
  </nav>
}
