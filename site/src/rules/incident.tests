// Checks that every story goes the way that its clause says.
import ./almanac { Event }
import ./births
import ./contract { Contract, Term }
import ./dispute { Dispute }
import ./storms
import ./versions { Versions }

// A story's `trouble` has the words `at_stake`. Its even outcome has the words `shared`, and its
// other two have the words `won`. Those are written once for both realms, so that a swap shows.
data Plot { topic: Topic, at_stake: Text, shared: Text, won: Text }

// Returns none for a story that hasn't been read against its clause yet.
fn plot(title: Str, winner: Str, loser: Str) -> Plot? {
  (topic, at_stake, shared, won): (Topic, Text, Text, Text) = match title {
    "The Salt Gale" => (:altitude, "lift", "stay level", "{winner} rides it out")
    "The Eleven-Week Fog" => (:altitude, "rides higher", "stay level", "{winner} rises")
    "The Turnip Hail" => (:altitude, "climb above", "Neither climbs", "{winner} climbs")
    "The Emperor Shelters" => (:altitude, "throne is higher", "are level", "dines on {winner}")
    "The Summer of One Cloud" => (:rain, "ten barrels", "Each draws five", "{winner} draws eight")
    "The Sweet Storm" => (:rain, "every barrel", "halved", "{winner} sells most")
    "The Night of Sparks" => (:rain, "cistern", "by turns", "Most of the buckets go to {winner}")
    "The Late Snow" => (:rain, "to be rain", "halved", "{winner} takes the most")
    "Pip Is Born" => (:inheritance, "cradle", "heir to both", "to {winner} as its heir")
    "A Name for Pip" => (:inheritance, "herald", "Pip of Both", "Pip of {winner}")
    "Pip Makes Two" => (:inheritance, "is theirs", "both by turns", "raised on {winner}")
    "Pip, Who Floats" => (:inheritance, "string", "heir to both", "on {winner}, as its heir")
    "Pip, Child of Jo" => (:inheritance, "say whose", "both crowns", "{winner}’s crown first")
    "A Spoon for Pip" => (:inheritance, "its heir", "both spoons", "fed from {winner}’s spoon")
    "The Long Winter" => (:shadow, "hours of sun", "places at noon", "{winner} keeps the sun")
    "The Drowned Harvest" => (:shadow, "days of sun", "half the day", "{loser}’s")
    "The New Spires" => (:shadow, "shadows reach", "sides at noon", "shade falls on {loser}")
    "The Ash Cloud" => (:shadow, "shaft of sun", "half a day each", "{winner} stands in it")
    "The Welded Chain" => (:moorings, "smith’s bill", "its own half", "{loser} pays")
    "The Bridge Leaves" => (:moorings, "footbridge", "builds half", "{loser} builds it")
    "The Weight of Ice" => (:moorings, "icicles", "from each end", "{loser}’s guards crawl out")
    "The Red Damp" => (:moorings, "rusts the chains", "in two", "{loser} buys new chains")
    "The Black Wall" => (:helm, "dead ahead", "one day and north the next", wish(title, winner))
    "The Seven-Year Wind" => (:helm, "could carry", "by turns", "visit {winner}’s cousins")
    "The Mountain in the Mist" => (:helm, "cowbells", "left and then right", wish(title, winner))
    "The Red Wind" => (:helm, "strands", "by turns", wish(title, winner))
    else => return none
  }

  Plot { topic, at_stake, shared, won }
}

// In these stories the trouble says where each realm wants to go, and the outcome where they went.
table course(title: Str, realm: Str) -> (Text, Text) {
  "The Black Wall"           | "Larkmoor" => ("Larkmoor would go south", "They go south.")
  "The Black Wall"           | "Brume"    => ("Brume north", "They go north.")
  "The Mountain in the Mist" | "Larkmoor" => ("Larkmoor’s pilot cries left", "They go left.")
  "The Mountain in the Mist" | "Brume"    => ("Brume’s cries right", "They go right.")
  "The Red Wind"             | "Larkmoor" => ("Larkmoor wants to make for the hills", "the hills.")
  "The Red Wind"             | "Brume"    => ("Brume for the sea", "the sea.")
  _                          | _          => ("", "")
}

fn wish(title: Str, realm: Str) -> Text { course(title, realm).1 }

fn every_story() -> List<Incident> {
  storms.all + births.firstborn("Pip") + births.second_child("Pip") + births.grandchild("Pip", "Jo")
}

fn told_under(story: Incident, term: Term) -> Text {
  signed = Contract.all(:missing).amended(story.topic, term)
  Dispute(Versions.unamended(signed), Event { year: 1, incident: story, force: 1 }, :even).outcome()
}

test "every story tests its own article, and goes the way that a plain clause says" {
  title = each(every_story().map(it => it.title))
  story = every_story().first_where(it => it.title == title) else panic("no such story")
  ours = plot(title, "Larkmoor", "Brume") else panic("add this story to `plot`")
  theirs = plot(title, "Brume", "Larkmoor") else panic("add this story to `plot`")
  expect story.topic == ours.topic and story.trouble.contains(ours.at_stake)
  for realm in ["Larkmoor", "Brume"] { expect story.trouble.contains(course(title, realm).0) }

  outcomes = [Term.larkmoor, Term.even, Term.brume].map(term => told_under(story, term))
  expect outcomes.map(it => it.contains(ours.won)) == [true, false, false]
  expect outcomes.map(it => it.contains(ours.shared)) == [false, true, false]
  expect outcomes.map(it => it.contains(theirs.won)) == [false, false, true]
}
