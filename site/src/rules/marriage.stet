// Married life under what was signed, told as an episode for each event.
import ./almanac { Age, Event, last_year }
import ./betrothal { Betrothal }
import ./contract { Topic }
import ./dispute { Dispute, is_true_to }
import ./incident { Way }
import ./queen { Queen, lasting_favor }
import ./temper { Pressure, Temper, worst_blow }
import ./versions { Versions }

pub const wedding_bond = 60

// How well the islands hold together. At 0 they undock.
pub type Bond = Int where 0 <= it <= 100

// An event as it was lived. `change` is what it did to the bond, and `bond` is where it left it.
pub data Episode { dispute: Dispute, temper: Temper, change: Int, bond: Bond }

pub type Ending = golden | weathered | cold | undocked

pub type Marriage { pub readonly versions: Versions, pub readonly episodes: List<Episode> }
  claim every episode in @episodes { is_true_to(episode.dispute, @versions) }
  // Nothing happens after an undocking.
  claim every i in 1..@episodes.size { @episodes[i - 1].bond > 0 }
  claim every episode in @episodes { is_fairly_told(episode) }
  // An episode adds nothing only if the bond is full.
  claim every episode in @episodes { episode.change != 0 or episode.bond == 100 }

// What an episode says of how the realms took a dispute agrees with the dispute. Nobody forces a
// reading of plain words, nobody quarrels over equal shares, and only a quarrel weakens the bond.
spec fn is_fairly_told(episode: Episode) -> Bool {
  (episode.temper is :generous | :bitter) == (episode.dispute.readings is not none)
    and (episode.temper != :generous or episode.dispute.way == :even)
    and (episode.dispute.way != :even or not episode.temper.is_quarrel)
    and episode.temper.is_quarrel == (episode.change < 0)
}

pub fn Marriage.new(betrothal: Betrothal, versions: Versions, events: [Event]) -> Marriage {
  claim result.versions == versions
  claim result.episodes.size <= events.size
  claim every i, episode in result.episodes { episode.dispute.event == events[i] }

  // Only an undocking cuts the story short, and it never comes before the sixth event.
  claim result.episodes.size == events.size or (result.bond() == 0 and result.episodes.size >= 6)

  // Each episode's change is what it did to the bond.
  claim every i, episode in result.episodes {
    episode.bond == episode.change + if i == 0 { 60 } else { result.episodes[i - 1].bond }
  }

  // Each episode follows from the ones before it, and from no later one.
  claim every i, episode in result.episodes {
    episode == next_episode(betrothal, versions, result.episodes[..i], events[i])
  }

  var marriage = Marriage { versions, episodes: [] }
  for event in events {
    invariant marriage.bond() >= wedding_bond - worst_blow * marriage.episodes.size

    marriage.episodes.push(next_episode(betrothal, versions, marriage.episodes, event))
    if marriage.bond() == 0 { break }
  }

  marriage
}

// Whatever is signed or let stand as an age opens, every episode before that age stays as it was.
pub proof fn the_past_never_changes(
  parties: Betrothal,
  one: Versions,
  other: Versions,
  events: [Event],
  age: Age,
  count: Size,
) {
  require every earlier: Age {
    earlier >= age or one.signed[earlier] == other.signed[earlier]
  }

  require count <= Marriage(parties, one, events).episodes.size
  require count <= events.size and every i in 0..count { events[i].age() < age }

  spec episodes = Marriage(parties, one, events).episodes
  spec others = Marriage(parties, other, events).episodes
  claim count <= others.size and episodes[..count] == others[..count]

  if count > 0 {
    the_past_never_changes(parties, one, other, events, age, count - 1)
  }
}

fn next_episode(
  betrothal: Betrothal,
  versions: Versions,
  past: [Episode],
  event: Event,
) -> Episode {
  bond_before = past.last()?.bond else wedding_bond
  topic = event.incident.topic
  pressure = Pressure {
    larkmoor_stake: betrothal.queen.stakes.weight(topic),
    brume_stake: betrothal.envoy.stakes.weight(topic),
    force: event.force,
    grudges: past.count(episode => episode.temper.is_quarrel and episode.dispute.topic() == topic),
    bond: bond_before,
  }

  (temper, change) = pressure.response(versions.terms(event.age()).term(topic))
  dispute = Dispute(versions, event, if temper.is_quarrel { pressure.victor() } else { Way.even })
  bond = (bond_before + change).clamp(0, 100)
  Episode { dispute, temper, change: bond - bond_before, bond }
}

pub fn Marriage.bond(self) -> Bond { @episodes.last()?.bond else wedding_bond }

pub fn Marriage.ending(self) -> Ending {
  claim (result == :undocked) == any episode in @episodes { episode.bond == 0 }

  match @bond() {
    0 => :undocked
    1..=39 => :cold
    40..=69 => :weathered
    else => :golden
  }
}

pub fn Marriage.years(self) -> Int {
  if @episodes.last() is some(last) and last.bond == 0 {
    last.dispute.event.year
  } else {
    last_year
  }
}

pub fn Marriage.last_age(self) -> Age {
  if @episodes.last() is some(last) { last.dispute.event.age() } else { 0 }
}

// After an undocking, the last terms count for what's left.
pub fn Marriage.favor(self, her: Queen) -> Int {
  lasting_favor(her.stakes, @versions, @last_age(), @versions.terms(@last_age()))
}

// What has happened by the time that an age opens.
pub fn Marriage.episodes_before(self, age: Age) -> List<Episode> {
  @episodes.filter(episode => episode.dispute.event.age() < age)
}

// An article's entry in the ledger.
pub fn net_change(episodes: [Episode], topic: Topic) -> Int {
  episodes.sum(episode => if episode.dispute.topic() == topic { episode.change } else { 0 })
}
