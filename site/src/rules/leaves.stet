// The order in which a marriage is read. Each age has an opening page, which is the wedding or an
// anniversary, and then a page for each of its events. The wedding's place is 0.
import ./almanac { Age }
import ./marriage { Marriage, Episode }

const events_in_an_age = 6
const pages_in_an_age = events_in_an_age + 1

pub type Leaf = wedding | anniversary(Age) | event(Episode)

pub fn at(life: Marriage, place: Size) -> Leaf {
  if place == 0 { return :wedding }
  if place % pages_in_an_age == 0 { return :anniversary(place / pages_in_an_age) }
  :event(life.episodes[events_by(place) - 1])
}

pub fn opening_place(age: Int) -> Int { age * pages_in_an_age }

// How many events have been told, once this place has been read.
pub fn events_by(place: Size) -> Size { place - place / pages_in_an_age }

// The place of the last of so many events. No anniversary follows an undocking.
pub fn last_place(events: Size) -> Size { events + (events - 1) / events_in_an_age }

expect [0, 6, 7, 12, 13, 18].map(events => last_place(events)) == [0, 6, 8, 13, 15, 20]
expect [0, 6, 7, 8, 14, 20].map(place => events_by(place)) == [0, 6, 6, 7, 12, 18]
