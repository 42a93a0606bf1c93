// In betrothal 7, the Queen's stakes are 4 5 2 6 3 1, and the envoy's are 1 6 3 4 2 5.
import ./almanac { forty_years }
import ./betrothal { Number }
import ./contract { Contract, Term }

const bargain = Contract { terms: [:larkmoor, :brume, :brume, :larkmoor, :larkmoor, :brume] }
const seventh = Betrothal(7)

fn wed(signed: Contract) -> Marriage {
  Marriage(seventh, Versions.unamended(signed), forty_years(7))
}

test "a clause that was traded away rankles only where the loser cares" {
  marriage = wed(bargain)
  bonds = [62, 64, 66, 61, 63, 65, 67, 63, 65, 67, 69, 65, 59, 54, 56, 58, 60, 62]
  expect marriage.episodes.map(episode => Int(episode.bond)) == bonds
  quarrels = marriage.episodes.filter(episode => episode.temper == :resentful)
  expect quarrels.map(episode => episode.dispute.topic())
    == [:shadow, :shadow, :rain, :shadow, :rain]
  expect marriage.ending() == :weathered and marriage.years() == 40
}

test "quarrels over vague words grow worse, and the realms win them by turns" {
  quarrels =
    wed(bargain.amended(:shadow, :vague)).episodes.filter(episode => episode.temper == :bitter)
  expect quarrels.map(episode => episode.change) == [-9, -9, -11]
  expect quarrels.map(episode => episode.dispute.way) == [:larkmoor, :brume, :larkmoor]
}

test "no two events of a marriage have the same readings" {
  argued = wed(Contract.all(:vague)).episodes.filter_map(episode => episode.dispute.readings)
  expect Set.of(argued).size == 18
}

test "vague words on a small matter are read generously" {
  episode = wed(bargain.amended(:altitude, :vague)).episodes[0]
  expect episode.temper == :generous and episode.dispute.way == :even and episode.bond == 63
}

test "with no contract at all, the islands undock" {
  marriage = wed(Contract.all(:missing))
  expect marriage.episodes.map(episode => episode.change) == [-8, -6, -8, -11, -8, -7, -8, -4]
  expect marriage.ending() == :undocked and marriage.years() == 16
}

test "the best plain bargain lasts the forty years in every betrothal" {
  set_time_limit(120s)
  for number in 1..=9999 {
    betrothal = Betrothal(number)
    best = Versions.unamended(betrothal.best_bargain)
    expect Marriage(betrothal, best, forty_years(number)).years() == 40
  }
}

test "in the first sixty betrothals, the best plain bargain doesn't even go cold" {
  number: Number = each(1..=60)
  betrothal = Betrothal(number)
  best = Versions.unamended(betrothal.best_bargain)
  expect Marriage(betrothal, best, forty_years(number)).bond() >= 40
}

test "the changes add up to the bond" (signed: Contract) {
  marriage = wed(signed)
  expect 60 + marriage.episodes.sum(episode => episode.change) == marriage.bond()
  expect 60 + Topic.all.sum(topic => net_change(marriage.episodes, topic)) == marriage.bond()
}

test "the ending follows the final bond" {
  marriage = wed(bargain)
  endings = [0, 1, 39, 40, 69, 70].map(
    bond => Marriage { ..marriage, episodes: [Episode { ..marriage.episodes[0], bond }] }.ending()
  )
  expect endings == [:undocked, :cold, :cold, :weathered, :weathered, :golden]
}

// The bargain wins 52 of her favor, vague words 63, and halves or nothing at all 42.
test "the Queen averages the three ages, and the last terms count after an undocking" {
  (signed, years, won): ([Contract?; 3], Int, Int) = each(
    ([bargain, none, none], 40, 52),
    ([bargain, Contract.all(:even), none], 40, 45),
    ([bargain, none, Contract.all(:vague)], 40, 55),
    ([none, bargain, none], 28, 48),
    ([none, none, bargain], 16, 42),
  )
  lived = Marriage(seventh, Versions { signed }, forty_years(7))
  expect lived.years() == years and lived.favor(seventh.queen) == won
}

test "the best bargain counts only if it was in force throughout" {
  expect seventh.is_best_throughout(Versions.unamended(bargain))
  var versions = Versions { signed: [bargain, bargain, bargain] }
  versions.signed[each(0..=2)] = bargain.amended(:shadow, :even)
  expect not seventh.is_best_throughout(versions)
}

// The sums of married life, written out flat. It shares no code with temper.stet, which it checks.
fn plain_model(parties: Betrothal, signed: [Contract?; 3], events: [Event]) -> List<(Int, Way)> {
  var told = List<(Int, Way)>(), bond = 60, quarrels = [0; 6]
  for event in events {
    i = Int(event.incident.topic)
    (ours, theirs) = (parties.queen.stakes.weights[i], parties.envoy.stakes.weights[i])
    var term = Term.missing
    for version, year in [0, 13, 26] {
      if year < event.year and signed[version] is some(contract) { term = contract.terms[i] }
    }

    var change = 3, way = Way.even
    if term is :larkmoor | :brume {
      way = if term == :larkmoor { :larkmoor } else { :brume }
      sting = event.force + quarrels[i] + if term == :larkmoor { theirs } else { ours }
      change = if sting >= 7 { 3 - sting } else { 2 }
    } else if term != :even {
      heat = (ours + theirs) / 2
        + event.force
        + 2 * quarrels[i]
        + if term == :vague { 0 } else { 2 }
      if heat > 3 + bond / 20 {
        change = -min(heat, 11)
        turns = if ours > theirs { [Way.larkmoor, Way.brume] } else { [Way.brume, Way.larkmoor] }
        way = turns[quarrels[i] % 2]
      }
    }

    if change < 0 { quarrels[i] += 1 }
    bond = max(0, min(100, bond + change))
    told.push((bond, way))
    if bond == 0 { break }
  }

  told
}

fn expect_as_modeled(number: Number, versions: Versions) {
  (parties, events) = (Betrothal(number), forty_years(number))
  told = Marriage(parties, versions, events).episodes
    .map(episode => (Int(episode.bond), episode.dispute.way))
  expect told == plain_model(parties, versions.signed, events)
}

test "any marriage agrees with a plain model" (number: Number, signed: Contract) {
  expect_as_modeled(number, Versions.unamended(signed))
}

test "any marriage with codicils agrees with a plain model" (number: Number, versions: Versions) {
  expect_as_modeled(number, versions)
}
