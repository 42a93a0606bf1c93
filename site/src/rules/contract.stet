// A contract gives one term to each of six topics. A draft, an offer and the signed parchment are
// all Contracts.
import json { Json }

pub table Topic | title: Str    | numeral: Str | noun: Str {
  altitude      | "Altitude"    | "I"          | "altitude"
  rain          | "Rain"        | "II"         | "the rain"
  inheritance   | "Inheritance" | "III"        | "inheritance"
  shadow        | "Shadow"      | "IV"         | "the shadow"
  moorings      | "Moorings"    | "V"          | "the moorings"
  helm          | "Helm"        | "VI"         | "the helm"
}

// The first three are plain words, which favor one realm or neither. The player speaks for
// Larkmoor, and the envoy for Brume.
pub type Term = larkmoor | even | brume | vague | missing
pub Term is Json

pub const plain_terms = [Term.larkmoor, Term.even, Term.brume]

pub data Contract { terms: [Term; 6] }
pub Contract is Json

pub fn Contract.all(term: Term) -> Contract {
  claim every topic: Topic { result.term(topic) == term }

  Contract { terms: [term; 6] }
}

pub fn Contract.term(self, topic: Topic) -> Term { @terms[Int(topic)] }

pub fn Contract.amended(self, topic: Topic, term: Term) -> Contract {
  claim result.term(topic) == term
  claim every other: Topic { other == topic or result.term(other) == @term(other) }

  var terms = @terms
  terms[Int(topic)] = term
  Contract { terms }
}

pub fn Contract.differences(self, other: Contract) -> List<Topic> {
  Topic.all.filter(topic => @term(topic) != other.term(topic))
}

test "an amendment changes one clause" {
  halves = Contract.all(:even)
  fudged = halves.amended(:rain, :vague).amended(:helm, :vague)
  expect fudged.terms == [:even, :vague, :even, :even, :even, :vague]
  expect fudged.differences(halves) == [:rain, :helm]
}
