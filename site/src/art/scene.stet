// What a picture of the islands shows, and where its parts go.
import ../rules/contract { Contract, Term, Topic }
import ../rules/incident { Way, Weather }
import ../rules/marriage { Ending, Episode }
import ../rules/pages { Page }
import ../rules/versions { Versions }

// How far each island's middle is from the middle of the picture, once they've docked.
pub const docked = 172

pub type Pose = absent | together | apart

pub data Scene {
  terms: Contract = Contract.all(:missing),
  distance: Int = docked,
  weather: Weather = :fair,
  couple: Pose = :absent,
  has_bunting: Bool = false,
}

// Larkmoor is on the left, and Brume on the right.
pub table side(term: Term) -> Int {
  :larkmoor => -1
  :brume    => 1
  else      => 0
}

pub fn Scene.favored_side(self, topic: Topic) -> Int { side(@terms.term(topic)) }

// Returns the y of the lawn of the island on that side.
pub fn Scene.lawn(self, island_side: Int) -> Int {
  255 - 26 * island_side * @favored_side(:altitude)
}

pub fn Scene.is_shaded(self, island_side: Int) -> Bool { @favored_side(:shadow) == -island_side }

// The islands drift closer with each exchange.
pub fn of_talks(draft: Contract, exchanges_left: Int) -> Scene {
  Scene { terms: draft, distance: docked + 4 + 4 * exchanges_left }
}

pub fn of_page(versions: Versions, page: Page) -> Scene {
  match page {
    :wedding => of_wedding(versions.terms(0))
    :anniversary(age) => of_anniversary(versions.terms(age))
    :episode(episode) => of_episode(versions, episode)
  }
}

fn of_wedding(signed: Contract) -> Scene {
  Scene { terms: without_rain(signed), weather: :fireworks, couple: :together }
}

pub fn of_anniversary(terms: Contract) -> Scene {
  Scene { terms, couple: :together, has_bunting: true }
}

// The clause in dispute is drawn as it was settled.
fn of_episode(versions: Versions, episode: Episode) -> Scene {
  signed = versions.terms(episode.dispute.event.age())
  Scene {
    terms: without_rain(signed).amended(episode.dispute.topic(), as_term(episode.dispute.way)),
    weather: episode.dispute.event.incident.weather,
    couple: if episode.temper.is_quarrel { :apart } else { :together },
  }
}

pub fn of_ending(signed: Contract, ending: Ending) -> Scene {
  terms = without_rain(signed)
  match ending {
    :golden => Scene { terms, weather: :fireworks, couple: :together }
    :weathered => Scene { terms, weather: :lanterns, couple: :together }
    :cold => Scene { terms, weather: :blizzard, couple: :apart }
    :undocked => Scene { distance: 260, weather: :thunder, couple: :apart }
  }
}

// The years bring their own weather, so the rain cloud is drawn only when it's in dispute.
fn without_rain(signed: Contract) -> Contract { signed.amended(:rain, :missing) }

table as_term(way: Way) -> Term {
  :larkmoor => :larkmoor
  :even     => :even
  :brume    => :brume
}
