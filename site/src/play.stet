// The game in progress. It's kept in the browser, so it outlasts a reload.
import storage
import ./rules/betrothal { Betrothal, Number }
import ./rules/contract { Contract, Term, Topic }
import ./rules/game { Game }

live saved = storage.slot("game", Game {})

pub live number = @saved.value.number
pub live stage = @saved.value.stage
pub live draft = @saved.value.draft
pub live parties = Betrothal(@number)
pub live talks = @saved.value.talks()

pub fn begin(chosen: Number) { @saved.set(Game { number: chosen, stage: :talks }) }

pub fn amend(topic: Topic, term: Term) {
  @saved.change(it => it.draft = it.draft.amended(topic, term))
}

pub fn redraft(package: Contract) { @saved.change(it => it.draft = package) }

pub fn propose() { @saved.change(it => it.propose()) }
