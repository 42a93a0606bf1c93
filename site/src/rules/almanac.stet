// What happens in the forty years after the wedding. It's drawn from the betrothal's number alone,
// so every contract for that betrothal meets the same weather.
import random { Rng }
import ./betrothal { Number }
import ./births
import ./contract { Topic }
import ./incident { Incident }
import ./storms

pub const last_year = 40

// The years fall into three ages, and each age tests every topic once.
const years_in_an_age = 13

// The wedding opens age 0, and an anniversary opens each of the others.
pub type Age = Int where 0 <= it <= 2

pub const all_ages: [Age; 3] = [0, 1, 2]

pub fn opening_year(age: Age) -> Int { age * years_in_an_age }

const names: List<Text> = ["Linnet", "Sorrel", "Merle", "Robin", "Tansy", "Pipit", "Teal", "Avery"]

// How hard an incident presses on people's tempers.
pub type Force = Int where 1 <= it <= 4

pub data Event { year: Int, incident: Incident, force: Force }

pub fn Event.age(self) -> Age {
  claim (result == 0) == (@year < 13) and (result == 2) == (@year >= 26)

  if @year < opening_year(1) { return 0 }
  if @year < opening_year(2) { 1 } else { 2 }
}

pub fn forty_years(number: Number) -> List<Event> {
  var rng = random.stream(number, 1)
  var events = List<Event>()
  for age, incidents in three_ages(edit rng) {
    for slot, incident in incidents {
      year = 1 + age * years_in_an_age + slot * 2 + rng.below(2)
      events.push(Event { year, incident, force: 1 + rng.below(4) })
    }
  }

  events
}

fn three_ages(edit rng: Rng) -> List<List<Incident>> {
  var ages = List.filled(3, List<Incident>())
  for topic in Topic.all.filter(topic => topic != :inheritance) {
    chosen = rng.sample(storms.all.filter(storm => storm.topic == topic), 3)
    for age, storm in chosen { ages[age].push(storm) }
  }

  for edit age in ages { rng.shuffle(edit age) }

  // The births have fixed places, so that the parents are of a likely age.
  children = rng.sample(names, 3)
  ages[0].insert(1, one_of(births.firstborn(children[0]), edit rng))
  ages[1].insert(0, one_of(births.second_child(children[1]), edit rng))
  ages[2].insert(2, one_of(births.grandchild(children[2], children[0]), edit rng))
  ages
}

fn one_of(tellings: [Incident], edit rng: Rng) -> Incident { tellings[rng.below(tellings.size)] }
