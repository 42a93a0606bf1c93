// How history remembers the marriage, and the person who drafted it.
import ./marriage { Ending }
import ./queen { Mood }

pub table title(ending: Ending) -> Str {
  :golden    => "One Country"
  :weathered => "A Weathered Peace"
  :cold      => "Separate Breakfasts"
  :undocked  => "The Undocking"
}

pub table closing(ending: Ending) -> Str {
  :golden    => "By the fortieth anniversary, roses have grown right over the moorings. Children have to be told in school that there were ever two islands."
  :weathered => "At the fortieth anniversary there are certain subjects that nobody raises. But the chains are sound, and Wren and Osric dance until two."
  :cold      => "The fortieth anniversary is marked by an exchange of lawyers’ letters. The chains hold, mostly from rust. Wren and Osric meet on the bridge after dark."
  :undocked  => "One morning the chains are unhooked, and nobody hooks them up again. Wren and Osric wave until each is a speck. Each island keeps half of the bridge."
}

pub table epitaph(mood: Mood, ending: Ending) -> Str {
  :delighted  | :golden    => "There is a statue of you on each island, and they are both flattering."
  :delighted  | :weathered => "You are made a duke. Students copy out your contract, and sigh with envy."
  :delighted  | :cold      => "You were given a knighthood. It has not been mentioned since."
  :delighted  | :undocked  => "You promised everyone everything. Your name is now a word for a kind of fog."
  :content    | :golden    => "A very good pear is named after you."
  :content    | :weathered => "You get a pension, and a bench with your name on it."
  :content    | :cold      => "You are remembered fondly, by the legal profession."
  :content    | :undocked  => "Historians agree that it seemed a good idea at the time."
  :displeased | :golden    => "The Queen never forgave you. Everyone else has named a child after you."
  :displeased | :weathered => "There is a statue of you, but it is on Brume."
  :displeased | :cold      => "You are appointed ambassador to a small, distant cloud."
  :displeased | :undocked  => "Each island says that you came from the other one."
}
