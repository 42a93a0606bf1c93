// Married life under what was signed, told as the pages of an album.
import ./almanac { Age, Event, last_year }
import ./betrothal { Betrothal }
import ./contract { Topic }
import ./dispute { Dispute, is_true_to }
import ./incident { Way }
import ./queen { Queen, lasting_favor }
import ./temper { Pressure, Temper, worst_blow }
import ./versions { Versions }

pub const wedding_bond = 60

// How well the islands hold together. At 0 they undock.
pub type Bond = Int where 0 <= it <= 100

// `change` is what this page did to the bond, and `bond` is where it left it.
pub data Page { dispute: Dispute, temper: Temper, change: Int, bond: Bond }

pub type Ending = golden | weathered | cold | undocked

pub type Marriage { pub readonly versions: Versions, pub readonly pages: List<Page> }
  claim every page in @pages { is_true_to(page.dispute, @versions) }
  // Nothing happens after an undocking.
  claim every i in 1..@pages.size { @pages[i - 1].bond > 0 }
  claim every page in @pages { is_fairly_told(page) }
  // A page adds nothing only if the bond is full.
  claim every page in @pages { page.change != 0 or page.bond == 100 }

// What a page says of how the realms took a dispute agrees with the dispute. Nobody forces a
// reading of plain words, nobody quarrels over equal shares, and only a quarrel weakens the bond.
spec fn is_fairly_told(page: Page) -> Bool {
  (page.temper is :generous | :bitter) == (page.dispute.readings is not none)
    and (page.temper != :generous or page.dispute.way == :even)
    and (page.dispute.way != :even or not page.temper.is_quarrel)
    and page.temper.is_quarrel == (page.change < 0)
}

pub fn Marriage.new(betrothal: Betrothal, versions: Versions, events: [Event]) -> Marriage {
  claim result.versions == versions
  claim result.pages.size <= events.size
  claim every i, page in result.pages { page.dispute.event == events[i] }

  // Only an undocking cuts the story short, and it never comes before the sixth event.
  claim result.pages.size == events.size or (result.bond() == 0 and result.pages.size >= 6)

  // Each page's change is what it did to the bond.
  claim every i, page in result.pages {
    page.bond == page.change + if i == 0 { 60 } else { result.pages[i - 1].bond }
  }

  // Each page follows from the ones before it, and from no later one.
  claim every i, page in result.pages {
    page == next_page(betrothal, versions, result.pages[..i], events[i])
  }

  var marriage = Marriage { versions, pages: [] }
  for event in events {
    invariant marriage.bond() >= wedding_bond - worst_blow * marriage.pages.size

    marriage.pages.push(next_page(betrothal, versions, marriage.pages, event))
    if marriage.bond() == 0 { break }
  }

  marriage
}

// Whatever is signed or let stand as an age opens, every page before that age stays as it was.
pub proof fn the_past_never_changes(
  parties: Betrothal,
  one: Versions,
  other: Versions,
  events: [Event],
  age: Age,
  count: Size,
) {
  require every earlier: Age {
    earlier >= age or one.signed[earlier] == other.signed[earlier]
  }

  require count <= Marriage(parties, one, events).pages.size
  require count <= events.size and every i in 0..count { events[i].age() < age }

  spec pages = Marriage(parties, one, events).pages
  spec others = Marriage(parties, other, events).pages
  claim count <= others.size and pages[..count] == others[..count]

  if count > 0 {
    the_past_never_changes(parties, one, other, events, age, count - 1)
  }
}

fn next_page(betrothal: Betrothal, versions: Versions, past: [Page], event: Event) -> Page {
  bond_before = past.last()?.bond else wedding_bond
  topic = event.incident.topic
  pressure = Pressure {
    larkmoor_stake: betrothal.queen.stakes.weight(topic),
    brume_stake: betrothal.envoy.stakes.weight(topic),
    force: event.force,
    grudges: past.count(page => page.temper.is_quarrel and page.dispute.topic() == topic),
    bond: bond_before,
  }

  (temper, change) = pressure.response(versions.terms(event.age()).term(topic))
  dispute = Dispute(versions, event, if temper.is_quarrel { pressure.victor() } else { Way.even })
  bond = (bond_before + change).clamp(0, 100)
  Page { dispute, temper, change: bond - bond_before, bond }
}

pub fn Marriage.bond(self) -> Bond { @pages.last()?.bond else wedding_bond }

pub fn Marriage.ending(self) -> Ending {
  claim (result == :undocked) == any page in @pages { page.bond == 0 }

  match @bond() {
    0 => :undocked
    1..=39 => :cold
    40..=69 => :weathered
    else => :golden
  }
}

pub fn Marriage.years(self) -> Int {
  if @pages.last() is some(last) and last.bond == 0 { last.dispute.event.year } else { last_year }
}

pub fn Marriage.last_age(self) -> Age {
  if @pages.last() is some(last) { last.dispute.event.age() } else { 0 }
}

// After an undocking, the last terms count for what's left.
pub fn Marriage.favor(self, her: Queen) -> Int {
  lasting_favor(her.stakes, @versions, @last_age(), @versions.terms(@last_age()))
}

// What has happened by the time that an age opens.
pub fn Marriage.pages_before(self, age: Age) -> List<Page> {
  @pages.filter(page => page.dispute.event.age() < age)
}

// An article's entry in the ledger.
pub fn net_change(pages: [Page], topic: Topic) -> Int {
  pages.sum(page => if page.dispute.topic() == topic { page.change } else { 0 })
}
