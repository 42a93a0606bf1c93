// How the contract is brought to bear on an event. Only this file can make a Dispute.
import ./almanac { Age, Event }
import ./contract { Term, Topic }
import ./incident { Way }
import ./readings { Readings, rival_readings }
import ./versions { Versions }
import ./wording { clause }

pub type Dispute {
  pub readonly event: Event,
  pub readonly term: Term,
  // This is none if the contract is silent.
  pub readonly citation: Text?,
  // The codicil that last changed the clause.
  pub readonly codicil: Age?,
  pub readonly readings: Readings?,
  pub readonly way: Way,
}

// Plain words are enforced as they stand. Otherwise the dispute goes `way_if_open`.
pub fn Dispute.new(versions: Versions, event: Event, way_if_open: Way) -> Dispute {
  claim result.event == event
  claim is_true_to(result, versions)
  claim if result.readings is not none { result.way == way_if_open }

  topic = event.incident.topic
  signed = versions.terms(event.age())
  term = signed.term(topic)
  Dispute {
    event,
    term,
    citation: clause(signed, topic),
    codicil: versions.codicil_on(topic, event.age()),
    readings: rival_readings(topic, term, event.age()),
    way: plain_way(term) else way_if_open,
  }
}

pub fn Dispute.topic(self) -> Topic { @event.incident.topic }

pub fn Dispute.outcome(self) -> Str {
  claim if @way == :larkmoor { result == @event.incident.if_larkmoor }
  claim if @way == :even { result == @event.incident.if_even }
  claim if @way == :brume { result == @event.incident.if_brume }

  @event.incident.outcome(@way)
}

pub table plain_way(term: Term) -> Way? {
  :larkmoor          => Way.larkmoor
  :even              => Way.even
  :brume             => Way.brume
  :vague or :missing => none
}

// The dispute cites the clause in force in its year word for word, has that clause's rival readings
// just when it's vague or missing, and never goes against plain words.
pub spec fn is_true_to(dispute: Dispute, versions: Versions) -> Bool {
  topic = dispute.event.incident.topic
  age = dispute.event.age()
  signed = versions.terms(age)
  term = signed.term(topic)
  dispute.term == term
    and dispute.citation == clause(signed, topic)
    and dispute.codicil == versions.codicil_on(topic, age)
    and dispute.readings == rival_readings(topic, term, age)
    and (dispute.readings is not none) == (term == :vague or term == :missing)
    and (term != :larkmoor or dispute.way == :larkmoor)
    and (term != :even or dispute.way == :even)
    and (term != :brume or dispute.way == :brume)
}
