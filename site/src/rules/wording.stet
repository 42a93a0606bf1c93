// The words of every clause. The parchment and the album both get theirs from here.
import ./contract { Contract, Term, Topic }

// Returns none if the contract leaves the topic out.
pub fn clause(contract: Contract, topic: Topic) -> Text? {
  claim (result is none) == (contract.term(topic) == :missing)

  words(topic, contract.term(topic))
}

// A one-sided clause gives the advantage to the realm that won it.
claim every topic: Topic {
  ours = clause(Contract.all(:larkmoor), topic) else ""
  theirs = clause(Contract.all(:brume), topic) else ""
  ours.contains(advantage(topic, "Larkmoor", "Brume"))
    and theirs.contains(advantage(topic, "Brume", "Larkmoor"))
}

// A clause's words don't depend on the rest of the contract.
pub proof fn the_same_term_has_the_same_words(one: Contract, other: Contract, topic: Topic) {
  claim if one.term(topic) == other.term(topic) { clause(one, topic) == clause(other, topic) }
}

// What it means to win each topic. This only checks the table below, so don't build that from it.
fn advantage(topic: Topic, winner: Str, loser: Str) -> Text {
  match topic {
    :altitude => "{winner} shall ride one hundred fathoms above {loser}"
    :rain => "{winner} shall draw eight and {loser} two"
    :inheritance => "heir to {winner} first"
    :shadow => "shadow, it shall be {loser}"
    :moorings => "{loser} shall mend and pay"
    :helm => "{winner}’s pilot shall set the course, and {loser} shall follow"
  }
}

table words(topic: Topic, term: Term) -> Text? {
  :altitude    | :larkmoor => "Larkmoor shall ride one hundred fathoms above Brume, in every season."
  :altitude    | :even     => "The islands shall ride level, doorstep to doorstep, and rise and sink as one."
  :altitude    | :brume    => "Brume shall ride one hundred fathoms above Larkmoor, in every season."
  :altitude    | :vague    => "Each island shall keep such height as befits its dignity."
  :rain        | :larkmoor => "Of every ten barrels of rain, Larkmoor shall draw eight and Brume two."
  :rain        | :even     => "Of every ten barrels of rain, each island shall draw five."
  :rain        | :brume    => "Of every ten barrels of rain, Brume shall draw eight and Larkmoor two."
  :rain        | :vague    => "The rain shall be shared as need and affection may suggest."
  :inheritance | :larkmoor => "Every child of this line shall be heir to Larkmoor first, and be raised there."
  :inheritance | :even     => "Every child of this line shall inherit both islands, and live on each by turns."
  :inheritance | :brume    => "Every child of this line shall be heir to Brume first, and be raised there."
  :inheritance | :vague    => "The children shall inherit in the customary manner."
  :shadow      | :larkmoor => "Whenever one island must lie in the other’s shadow, it shall be Brume."
  :shadow      | :even     => "The islands shall change places at noon, and each lie half the day in shadow."
  :shadow      | :brume    => "Whenever one island must lie in the other’s shadow, it shall be Larkmoor."
  :shadow      | :vague    => "Neither island shall darken the other unduly."
  :moorings    | :larkmoor => "Brume shall mend and pay for every chain and bridge between the islands."
  :moorings    | :even     => "Each island shall mend and pay for the moorings, as far as the middle link."
  :moorings    | :brume    => "Larkmoor shall mend and pay for every chain and bridge between the islands."
  :moorings    | :vague    => "The moorings shall be kept in order by those best placed to do so."
  :helm        | :larkmoor => "Larkmoor’s pilot shall set the course, and Brume shall follow it."
  :helm        | :even     => "Larkmoor’s pilot shall steer on odd days, and Brume’s on even days."
  :helm        | :brume    => "Brume’s pilot shall set the course, and Larkmoor shall follow it."
  :helm        | :vague    => "The islands shall go wherever the common good may blow them."
  _            | :missing  => none
}

// A clause in two or three words, for a button or a list.
pub table gist(topic: Topic, term: Term) -> Str {
  :altitude    | :larkmoor => "We ride high"
  :altitude    | :even     => "Level"
  :altitude    | :brume    => "They ride high"
  :rain        | :larkmoor => "Mostly ours"
  :rain        | :even     => "Half each"
  :rain        | :brume    => "Mostly theirs"
  :inheritance | :larkmoor => "Our heirs"
  :inheritance | :even     => "Joint heirs"
  :inheritance | :brume    => "Their heirs"
  :shadow      | :larkmoor => "We get sun"
  :shadow      | :even     => "Swap at noon"
  :shadow      | :brume    => "They get sun"
  :moorings    | :larkmoor => "They pay"
  :moorings    | :even     => "Split the bill"
  :moorings    | :brume    => "We pay"
  :helm        | :larkmoor => "We steer"
  :helm        | :even     => "Take turns"
  :helm        | :brume    => "They steer"
  _            | :vague    => "Vague"
  _            | :missing  => "Left out"
}

test "no two clauses have the same words" {
  written = Topic.all.flat_map(topic => Term.all.filter_map(term => words(topic, term)))
  expect Set.of(written).size == 24
}
