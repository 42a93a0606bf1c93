// The game in progress. It's kept in the browser, so it outlasts a reload.
import storage
import widgets/toasts
import ./rules/betrothal { Betrothal }
import ./rules/contract { Contract }
import ./rules/game { Game, no_game }
import ./rules/moves { Move }
import ./rules/queen { Mood, lasting_favor }
import ./rules/versions { Versions }

live saved = storage.slot("game", no_game)

pub live game = @saved.value
pub live number = @game.number
pub live stage = @game.stage
pub live draft = @game.draft
pub live marks = @game.marks
pub live parties = Betrothal(@number)
pub live talks = @game.talks()
pub live life = @game.marriage()
pub live versions = @life.versions
pub live best_life = @game.marriage_under(Versions.unamended(@parties.best_bargain))
pub live open_page = @game.open_page()
pub live is_waiting = @game.is_waiting()
pub live is_envoy_back = @game.is_envoy_back
pub live can_sign = @game.can_sign()

// These are for the talks. They give what the Queen would end with, if the terms lasted.
pub fn favor_for(terms: Contract) -> Int {
  lasting_favor(@parties.queen.stakes, @versions, @game.age_to_settle(), terms)
}

pub fn mood_for(terms: Contract) -> Mood { @parties.queen.mood_at(favor_for(terms)) }

pub fn make(move: Move) { make_as_of(@game, move) }

// A move that's agreed to in a dialog passes the game that was shown when that opened.
pub fn make_as_of(take seen: Game, move: Move) {
  if not make_and_save(seen, move) {
    toasts.show("That wasn’t done, because the game has moved on in another tab.", kind: :warning)
  }
}

// Only this function may save, so it has to do nothing else. Returns false if the move is stale.
fn make_and_save(take seen: Game, move: Move) -> Bool {
  @saved.change(it => moves.make(edit it, seen, move))
}
