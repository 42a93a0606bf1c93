// Turning the pages of the marriage, from the wedding to the album.
part of game

pub fn Game.last_page(self) -> Size { pages.last(@marriage().episodes.size) }

// The number of the page that's shown.
pub fn Game.open_page(self) -> Size {
  // No page after an unsettled anniversary is ever shown.
  claim result <= 7 * @settlements.size

  min(@pages_turned, min(@next_anniversary(), @last_page()))
}

// Whether what's shown is an unsettled anniversary, or its talks.
pub fn Game.is_waiting(self) -> Bool {
  @is_envoy_back or (@has_anniversary_left() and @open_page() == @next_anniversary())
}

// Turning past the last page opens the album.
pub fn Game.turn_page(edit self) {
  claim if old @is_waiting() { identical(self, old self) }
  claim if old @stage == :married and not old @is_waiting() {
    if old @open_page() == old @last_page() {
      @stage == :album
    } else {
      @stage == :married and @pages_turned == old @open_page() + 1
    }
  }

  if @stage != :married or @is_waiting() { return }
  if @open_page() < @last_page() { @pages_turned = @open_page() + 1 } else { @stage = :album }
}

pub fn Game.turn_back(edit self) {
  claim identical(self, Game { ..old self, pages_turned: @pages_turned })
  claim if old @stage == :married { @pages_turned == max(0, old @open_page() - 1) }

  if @stage == :married and @open_page() > 0 { @pages_turned = @open_page() - 1 }
}

// This gives up nothing, so it waits until no anniversary is left.
pub fn Game.skip_to_album(edit self) {
  if not @has_anniversary_left() { @skip_anniversaries() }
}

// Lets stand any anniversaries that are left, and opens the album.
pub fn Game.skip_anniversaries(edit self) {
  claim if old @stage == :married { @stage == :album } else { identical(self, old self) }
  claim old @has_anniversary_left() or @settlements == old @settlements

  if @stage != :married { return }

  // A marriage has two anniversaries at most, and settling does nothing once none is left.
  @settle_anniversary(is_signed: false)
  @settle_anniversary(is_signed: false)
  @stage = :album
}
