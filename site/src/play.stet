// The game in progress. It's kept in the browser, so it outlasts a reload.
import storage
import ./rules/betrothal { Number }
import ./rules/game { Game }

live saved = storage.slot("game", Game {})

pub live number = @saved.value.number
pub live stage = @saved.value.stage

pub fn begin(chosen: Number) { @saved.set(Game { number: chosen, stage: :talks }) }
