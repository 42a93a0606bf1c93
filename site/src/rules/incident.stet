// Something that happens to the married islands, and puts one clause to work.
import ./contract { Topic }

pub type Weather = fair | gale | thunder | blizzard | drought | fog | lanterns | fireworks

// Whose way an incident goes.
pub type Way = larkmoor | even | brume

pub data Incident {
  topic: Topic,
  weather: Weather,
  title: Text,
  trouble: Text,
  if_larkmoor: Text,
  if_even: Text,
  if_brume: Text,
}

pub fn Incident.outcome(self, way: Way) -> Str {
  match way {
    :larkmoor => @if_larkmoor
    :even => @if_even
    :brume => @if_brume
  }
}
