// The game in progress. It's kept in the browser, so it outlasts a reload.
import storage
import ./rules/betrothal { Betrothal, Number }
import ./rules/contract { Contract, Term, Topic }
import ./rules/game { Game, no_game }

live saved = storage.slot("game", no_game)

pub live number = @saved.value.number
pub live stage = @saved.value.stage
pub live draft = @saved.value.draft
pub live parties = Betrothal(@number)
pub live talks = @saved.value.talks()
pub live life = @saved.value.marriage()
pub live best_life = @saved.value.marriage_under(@parties.best_bargain)
pub live pages_turned = min(@saved.value.pages_turned, @life.pages.size)

pub fn begin(chosen: Number) {
  @saved.change(it => if it.stage == :title { it = Game(chosen) })
}

// The player is asked before each of these three, and meanwhile another tab may begin a new game.
// So each is told which betrothal the question was about.
pub fn leave(asked_about: Number) {
  @saved.change(it => if it.number == asked_about { it = no_game })
}

pub fn negotiate_again(asked_about: Number) {
  @saved.change(it => if it.number == asked_about and it.stage == :album { it = Game(asked_about) })
}

pub fn elope(asked_about: Number) {
  @saved.change(it => if it.number == asked_about { it.wed(is_eloping: true) })
}

pub fn amend(topic: Topic, term: Term) {
  @saved.change(it => it.redraft(it.draft.amended(topic, term)))
}

pub fn redraft(package: Contract) { @saved.change(it => it.redraft(package)) }

pub fn propose() { @saved.change(it => it.propose()) }

pub fn sign() { @saved.change(it => it.wed(is_eloping: false)) }

pub fn turn_page() { @saved.change(it => it.turn_page()) }

pub fn turn_back() { @saved.change(it => it.turn_back()) }

pub fn skip_to_album() { @saved.change(it => it.skip_to_album()) }
