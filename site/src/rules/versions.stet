// All that's signed in a marriage. The first version is the contract, and a later one is a codicil.
import ./almanac { Age, all_ages }
import ./contract { Contract, Topic }

// `signed` has the whole of what was signed as each age opened, if anything was.
pub data Versions { signed: [Contract?; 3] }

pub fn Versions.unamended(contract: Contract) -> Versions {
  claim every age: Age { result.in_force(age) == contract }

  Versions { signed: [contract, none, none] }
}

pub fn Versions.in_force(self, age: Age) -> Contract? {
  // What's signed governs from then on, until something else is. It never governs an earlier age.
  claim if @signed[age] is not none { result == @signed[age] }
  claim if age == 0 { result == @signed[0] }
  claim if age == 1 and @signed[1] is none { result == @signed[0] }
  claim if age == 2 and @signed[2] is none {
    result == if @signed[1] is none { @signed[0] } else { @signed[1] }
  }

  if age >= 2 and @signed[2] is not none { return @signed[2] }
  if age >= 1 and @signed[1] is not none { return @signed[1] }
  @signed[0]
}

// The contract that's in force now, and that will stay so unless another is signed.
pub fn Versions.latest(self) -> Contract? {
  claim result == @signed.filter_map(it => it).last()

  @in_force(all_ages.size - 1)
}

// With no contract, life goes on as if all six articles had been left out.
pub fn Versions.terms(self, age: Age) -> Contract {
  claim if @in_force(age) is some(contract) {
    result == contract
  } else {
    every topic: Topic { result.term(topic) == :missing }
  }

  @in_force(age) else Contract.all(:missing)
}

pub fn Versions.ages_signed(self) -> List<Age> { all_ages.filter(age => @signed[age] is not none) }

// When the contract was first signed. After an elopement that's late, or never.
pub fn Versions.first_signed(self) -> Age? { all_ages.first_where(age => @signed[age] is not none) }

// Whether what was signed as this age opened is a contract, and not a codicil to an earlier one.
pub fn Versions.is_first_contract(self, age: Age) -> Bool {
  claim result == (@signed[age] is not none and @before(age) is none)

  @first_signed() == age
}

// The contract that was in force until this age opened.
pub fn Versions.before(self, age: Age) -> Contract? {
  if age == 0 { none } else { @in_force(age - 1) }
}

// The codicil that had last changed an article by this age.
pub fn Versions.codicil_on(self, topic: Topic, age: Age) -> Age? {
  // It did change that clause, and it wasn't a first contract.
  claim if result is some(named) {
    1 <= named <= age
      and @signed[named] is not none
      and @in_force(named - 1) is not none
      and @terms(named).term(topic) != @terms(named - 1).term(topic)
  }

  // Every contract that has been in force since then has had the same clause.
  claim every since: Age {
    if (result else 0) <= since <= age and @in_force(since) is some(contract) {
      contract.term(topic) == @terms(age).term(topic)
    }
  }

  if age >= 2 and @is_amended(topic, 2) { return 2 }
  if age >= 1 and @is_amended(topic, 1) { return 1 }
  none
}

// Whether a codicil changed the article as this age opened.
pub fn Versions.is_amended(self, topic: Topic, age: Age) -> Bool {
  @before(age) is some(earlier) and earlier.term(topic) != @terms(age).term(topic)
}

pub fn Versions.amended_in(self, age: Age) -> List<Topic> {
  Topic.all.filter(topic => @is_amended(topic, age))
}
