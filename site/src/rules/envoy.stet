// The hidden priorities of Brume's envoy, and how she judges a package by them. Nothing here knows
// which exchange it is or who proposed the package, so neither can sway her.
import ./contract { Contract, Term, Topic }
import ./stakes { Stakes }

pub data Envoy {
  stakes: Stakes,
  // On this topic she thinks vague words are as bad as giving in.
  sticking_point: Topic,
  // The most that her king lets her concede.
  allowance: u8,
}

// How much of a topic a term concedes, in quarters. Vague words are cheap, since she expects them
// to be read Brume's way.
table concession(term: Term, is_sticking_point: Bool) -> Int {
  :brume             | _    => 0
  :vague             | true => 4
  :vague or :missing | _    => 1
  :even              | _    => 2
  :larkmoor          | _    => 4
}

// Her orders, as the album publishes them. They check the table above, so keep the two apart.
spec fn ordered_cost(envoy: Envoy, topic: Topic, term: Term) -> Int {
  care = envoy.stakes.weights[Int(topic)]
  if term == :larkmoor or (term == :vague and topic == envoy.sticking_point) { return care * 4 }
  if term == :even { return care * 2 }
  if term == :vague or term == :missing { care } else { 0 }
}

spec fn ordered_total(envoy: Envoy, package: Contract) -> Int {
  Topic.all.sum(topic => ordered_cost(envoy, topic, package.terms[Int(topic)]))
}

pub fn Envoy.clause_cost(self, topic: Topic, term: Term) -> Int {
  claim result == ordered_cost(self, topic, term)

  @stakes.weight(topic) * concession(term, topic == @sticking_point)
}

pub fn Envoy.cost(self, package: Contract) -> Int {
  claim result == ordered_total(self, package)

  Topic.all.sum(topic => @clause_cost(topic, package.term(topic)))
}

pub fn Envoy.accepts(self, package: Contract) -> Bool {
  claim result == (ordered_total(self, package) <= @allowance)

  @cost(package) <= @allowance
}

// The clause that costs her most.
pub fn Envoy.sorest(self, package: Contract) -> Topic {
  claim every other: Topic {
    @clause_cost(other, package.term(other)) <= @clause_cost(result, package.term(result))
  }

  Topic.all.max_by(topic => @clause_cost(topic, package.term(topic))) else panic("no topics")
}

// What she gives away when she refuses a package.
pub type Hint = pains_most(Topic) | must_not_be_vague(Topic)

pub fn Envoy.hint(self, package: Contract) -> Hint? {
  claim (result is none) == @accepts(package)

  // A hint never misleads: it's borne out by her orders.
  claim if result is some(:pains_most(named)) {
    every other: Topic {
      ordered_cost(self, other, package.term(other))
        <= ordered_cost(self, named, package.term(named))
    }
  }

  claim if result is some(:must_not_be_vague(named)) {
    package.term(named) == :vague
      and ordered_cost(self, named, :vague) == ordered_cost(self, named, :larkmoor)
  }

  // Vague words at her sticking point come first, even if another clause costs her more.
  claim if result is some(:pains_most(_)) { package.term(@sticking_point) != :vague }

  if @accepts(package) { return none }
  if package.term(@sticking_point) == :vague { return Hint.must_not_be_vague(@sticking_point) }
  Hint.pains_most(@sorest(package))
}

// Her face gives away roughly how far a package is from her limit.
pub table Reaction | is_yes: Bool | label: Str {
  eager            | true         | "Accepted gladly"
  grudging         | true         | "Accepted, just"
  tempted          | false        | "Refused, narrowly"
  cool             | false        | "Refused"
  affronted        | false        | "Refused outright"
}

pub fn Envoy.reaction(self, package: Contract) -> Reaction {
  claim result.is_yes == @accepts(package)

  excess = @cost(package) - @allowance
  if excess <= -5 { return :eager }
  if excess <= 0 { return :grudging }
  if excess <= 5 { return :tempted }
  if excess <= 18 { :cool } else { :affronted }
}

// The player is never punished for being generous.
pub proof fn giving_in_never_loses_a_deal(envoy: Envoy, package: Contract, topic: Topic) {
  claim if envoy.accepts(package) { envoy.accepts(package.amended(topic, :brume)) }
}

// Her face is honest: of two packages, the cheaper never gets the worse reaction.
pub proof fn a_cheaper_package_is_never_taken_worse(envoy: Envoy, cheap: Contract, dear: Contract) {
  claim if envoy.cost(cheap) <= envoy.cost(dear) {
    Int(envoy.reaction(cheap)) <= Int(envoy.reaction(dear))
  }
}
