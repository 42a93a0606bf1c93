// The hidden priorities of Brume's envoy, and how she judges a package by them. Nothing here knows
// which exchange it is or who proposed the package, so neither can sway her.
import ./contract { Contract, Term, Topic }
import ./stakes { Stakes }

pub data Envoy {
  stakes: Stakes,
  // On this topic she thinks vague words are as bad as giving in.
  sticking_point: Topic,
  // The most that her king lets her concede.
  allowance: u8,
}

// How much of a topic a term concedes, in quarters. Vague words are cheap, since she expects them
// to be read Brume's way.
table concession(term: Term, is_sticking_point: Bool) -> Int {
  :brume             | _    => 0
  :vague             | true => 4
  :vague or :missing | _    => 1
  :even              | _    => 2
  :larkmoor          | _    => 4
}

pub fn Envoy.clause_cost(self, topic: Topic, term: Term) -> Int {
  @stakes.weight(topic) * concession(term, topic == @sticking_point)
}

pub fn Envoy.cost(self, package: Contract) -> Int {
  Topic.all.sum(topic => @clause_cost(topic, package.term(topic)))
}

pub fn Envoy.accepts(self, package: Contract) -> Bool { @cost(package) <= @allowance }

// The clause that costs her most. She names it when she refuses a package.
pub fn Envoy.sorest(self, package: Contract) -> Topic {
  Topic.all.max_by(topic => @clause_cost(topic, package.term(topic))) else panic("no topics")
}

// Her face gives away roughly how far a package is from her limit.
pub table Reaction | is_yes: Bool | label: Str {
  eager            | true         | "Accepted gladly"
  grudging         | true         | "Accepted, just"
  tempted          | false        | "Refused, narrowly"
  cool             | false        | "Refused"
  affronted        | false        | "Refused outright"
}

pub fn Envoy.reaction(self, package: Contract) -> Reaction {
  claim result.is_yes == @accepts(package)

  excess = @cost(package) - @allowance
  if excess <= -5 { return :eager }
  if excess <= 0 { return :grudging }
  if excess <= 5 { return :tempted }
  if excess <= 18 { :cool } else { :affronted }
}

// The player is never punished for being generous.
pub proof fn giving_in_never_loses_a_deal(envoy: Envoy, package: Contract, topic: Topic) {
  claim if envoy.accepts(package) { envoy.accepts(package.amended(topic, :brume)) }
}
