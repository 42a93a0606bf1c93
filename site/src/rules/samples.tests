// Values that several files' tests share.
import random { Rng }
import ./contract { Contract, Term, Topic }
import ./envoy { Envoy }
import ./game { Game }
import ./marks { Marks, no_marks }
import ./stakes { Stakes }

// She cares least for altitude and most for the helm, and won't have the rain left vague.
pub fn sample_envoy(allowance: u8 = 34) -> Envoy {
  Envoy { stakes: Stakes { weights: [1, 2, 3, 4, 5, 6] }, sticking_point: :rain, allowance }
}

pub fn random_package(edit rng: Rng) -> Contract {
  var package = Contract.all(:even)
  for topic in Topic.all { package = package.amended(topic, Term.all[rng.below(5)]) }
  package
}

pub fn propose_at_random(edit game: Game, edit rng: Rng, count: Int) {
  for _ in 0..count {
    game.redraft(random_package(edit rng))
    game.propose()
  }
}

pub fn marks_on(topics: [Topic]) -> Marks {
  var marks = no_marks
  for topic in topics { marks.set(topic, true) }
  marks
}

pub fn random_marks(edit rng: Rng) -> Marks {
  var topics = List<Topic>()
  for _ in 0..rng.below(4) { topics.push(Topic.all[rng.below(6)]) }
  marks_on(topics)
}

// Whether the text has a word that belongs to a signed contract.
pub fn tells_of_a_contract(text: Str) -> Bool {
  denials = ["no contract", "nothing was ever signed", "nobody signed"]
  of_the_talks = ["vague or left out", ": left out"]  // These are in her orders and your proposals.
  var rest = text.lower_ascii()
  for harmless in denials[..] + of_the_talks { rest = rest.replace(harmless, "") }

  signs = ["contract", "signed", "parchment", "drawer", "clause", "left out", " shall ", "promised"]
  signs.any(sign => rest.contains(sign))
    or Topic.all.any(topic => text.contains("Article {topic.numeral}"))
}
