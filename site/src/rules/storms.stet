// The storms that a marriage can meet. There are four for each topic but inheritance.
import ./incident { Incident }

pub const all: List<Incident> = [
  Incident {
    topic: :altitude,
    weather: :gale,
    title: "The Salt Gale",
    trouble: "A gale full of sea salt comes scouring along under the clouds. The air above it is perfectly still, but there is lift enough for only one island.",
    if_larkmoor: "Larkmoor rides it out in the calm. Brume spends a month chipping salt off its lighthouse.",
    if_even: "The islands stay level and take it together. For a year, everything on both tastes of herring.",
    if_brume: "Brume rides it out in the calm. Larkmoor’s apples come off the tree already pickled.",
  },
  Incident {
    topic: :altitude,
    weather: :fog,
    title: "The Eleven-Week Fog",
    trouble: "A fog settles in to stay. Whichever island rides higher will have its chimneys in the sun, and its drains over the other.",
    if_larkmoor: "Larkmoor rises into daylight. Brume learns to carry umbrellas on Larkmoor’s washday.",
    if_even: "Both stay level, and in the fog. Several people go home to the wrong island, and a few remain there.",
    if_brume: "Brume rises into daylight. Larkmoor learns, from above, how much fish Brume eats.",
  },
  Incident {
    topic: :altitude,
    weather: :blizzard,
    title: "The Turnip Hail",
    trouble: "Hail the size of turnips is forming just overhead. One island could climb above the cloud by pushing off from the other.",
    if_larkmoor: "Larkmoor climbs clear. Brume loses nine thousand slates and the roof of the royal bath.",
    if_even: "Neither climbs. Both courts sit it out under one very long table, and share a glazier afterward.",
    if_brume: "Brume climbs clear. Larkmoor’s famous glasshouse becomes its famous pergola.",
  },
  Incident {
    topic: :altitude,
    weather: :thunder,
    title: "The Emperor Shelters",
    trouble: "Thunder drives the Emperor of the Upper Air to put in for the night. By custom he dines with whichever throne is higher.",
    if_larkmoor: "He dines on Larkmoor, and grants it the candle trade. The court of Brume is lowered a plate.",
    if_even: "The thrones are level to the inch, so he dines on the bridge, in the wet, and calls it novel.",
    if_brume: "He dines on Brume, and grants it the candle trade. The court of Larkmoor is lowered a plate.",
  },
  Incident {
    topic: :rain,
    weather: :drought,
    title: "The Summer of One Cloud",
    trouble: "After a hundred dry days, a single small storm wanders by. It yields ten barrels exactly.",
    if_larkmoor: "Larkmoor draws eight, and saves its orchards. Brume’s eels are boarded out in teapots.",
    if_even: "Each draws five. Nobody washes until October, and everybody agrees not to notice.",
    if_brume: "Brume draws eight, and saves its eel ponds. Larkmoor harvests a fine crop of raisins.",
  },
  Incident {
    topic: :rain,
    weather: :thunder,
    title: "The Sweet Storm",
    trouble: "A storm that has passed over the sugar coast breaks on the islands. Merchants offer a gold crown for every barrel.",
    if_larkmoor: "Larkmoor sells most of it, and gilds the windmill. It can be seen from every window in Brume.",
    if_even: "The barrels are halved, and the takings build a school. The wasps are also shared.",
    if_brume: "Brume sells most of it, and buys a louder foghorn.",
  },
  Incident {
    topic: :rain,
    weather: :gale,
    title: "The Night of Sparks",
    trouble: "A dry gale carries one bonfire to the thatch of both islands. Two bucket lines arrive at the same rain cistern.",
    if_larkmoor: "Most of the buckets go to Larkmoor. Brume saves its library by throwing soup.",
    if_even: "The buckets go left and right by turns. Each island loses one barn, and neither was a good one.",
    if_brume: "Most of the buckets go to Brume. Larkmoor saves its mill by throwing cider.",
  },
  Incident {
    topic: :rain,
    weather: :blizzard,
    title: "The Late Snow",
    trouble: "Snow falls in May, after a rainless spring. It is shoveled into barrels, where it turns out to be rain.",
    if_larkmoor: "Larkmoor takes the most, and has cherries in June. Brume’s fountains are told to look thoughtful.",
    if_even: "It is halved by means of a snowball fight, which the clerks declare a draw.",
    if_brume: "Brume takes the most, and holds a regatta. Larkmoor’s ducks go about on foot.",
  },
  Incident {
    topic: :shadow,
    weather: :blizzard,
    title: "The Long Winter",
    trouble: "The blizzards leave four hours of sun a day, so low that one island always stands in the other’s light.",
    if_larkmoor: "Larkmoor keeps the sun. Brume’s harbor bell freezes in mid-swing, and finishes ringing in April.",
    if_even: "The islands change places at noon. The cats cross the bridge daily, in a body.",
    if_brume: "Brume keeps the sun. Larkmoor’s hens conclude that it is night, and sleep until spring.",
  },
  Incident {
    topic: :shadow,
    weather: :thunder,
    title: "The Drowned Harvest",
    trouble: "A cloudburst soaks Larkmoor’s hay and Brume’s salt on the same afternoon. Both need three days of sun.",
    if_larkmoor: "The hay dries beautifully. In its shadow, a year of Brume’s salt drips back into the sea.",
    if_even: "Each has the sun for half the day. The hay is a little salty, and the cows prefer it.",
    if_brume: "The salt dries beautifully. In its shadow, Larkmoor’s haystacks come up in mushrooms.",
  },
  Incident {
    topic: :shadow,
    weather: :gale,
    title: "The New Spires",
    trouble: "A gale knocks the top off both palaces. Each is rebuilt a little taller than the other, several times, until the shadows reach across.",
    if_larkmoor: "The shade falls on Brume, whose royal sundial is retired on a pension.",
    if_even: "The shadows trade sides at noon. Both islands take up the afternoon nap, at different hours.",
    if_brume: "The shade falls on Larkmoor, whose sunflowers turn their backs on Brume for good.",
  },
  Incident {
    topic: :shadow,
    weather: :fog,
    title: "The Ash Cloud",
    trouble: "A mountain bursts somewhere below, and fills the sky with ash. One shaft of sun gets through, just one island wide.",
    if_larkmoor: "Larkmoor stands in it, looking chosen. Brume keeps its lighthouse burning to find its breakfast.",
    if_even: "The islands waltz slowly through it, half a day each. Painters come from everywhere.",
    if_brume: "Brume stands in it, looking chosen. Larkmoor’s rhubarb, and nothing else, does well.",
  },
  Incident {
    topic: :moorings,
    weather: :thunder,
    title: "The Welded Chain",
    trouble: "Lightning strikes the great chain, and welds four hundred links into one rod. The smith’s bill comes in two volumes.",
    if_larkmoor: "Brume pays, and has to pawn the second-best crown.",
    if_even: "Each island mends its own half. The smiths meet at the middle link, and are married by spring.",
    if_brume: "Larkmoor pays, by means of a tax on pie.",
  },
  Incident {
    topic: :moorings,
    weather: :gale,
    title: "The Bridge Leaves",
    trouble: "The footbridge blows away in the night, with the toll keeper aboard. He writes to say that he is well, and that a new one will be needed.",
    if_larkmoor: "Brume builds it, and puts up a plaque that gives the price.",
    if_even: "Each island builds half. The halves miss by a yard, and the step between them is thought lucky.",
    if_brume: "Larkmoor builds it, out of an orchard that it had been fond of.",
  },
  Incident {
    topic: :moorings,
    weather: :blizzard,
    title: "The Weight of Ice",
    trouble: "An ice storm hangs ninety tons of icicles from the moorings. Somebody has to crawl out there with a hammer.",
    if_larkmoor: "Brume’s guards crawl out, and are three weeks at it. Larkmoor calls out advice.",
    if_even: "A crew starts from each end. They meet in the middle, and invent sherbet.",
    if_brume: "Larkmoor’s guards crawl out, and are three weeks at it. Brume complains of the noise.",
  },
  Incident {
    topic: :moorings,
    weather: :fog,
    title: "The Red Damp",
    trouble: "A warm fog rusts the chains to lace. A goat leans on one, and it parts.",
    if_larkmoor: "Brume buys new chains, and goes without fireworks for five years.",
    if_even: "The bill is torn neatly in two. The goat is made Inspector of Moorings.",
    if_brume: "Larkmoor buys new chains, and melts down its brass band to do it.",
  },
  Incident {
    topic: :helm,
    weather: :thunder,
    title: "The Black Wall",
    trouble: "A storm forty miles wide lies dead ahead. Larkmoor would go south, by the orchard markets, and Brume north, by the herring.",
    if_larkmoor: "They go south. Brume’s fishermen spend the season lowering their nets onto vineyards.",
    if_even: "They go south one day and north the next, and zigzag clean through the eye without a scratch.",
    if_brume: "They go north. Larkmoor tries to sell eleven tons of plums to some puffins.",
  },
  Incident {
    topic: :helm,
    weather: :gale,
    title: "The Seven-Year Wind",
    trouble: "The great trade wind rises, as it does once in seven years. It could carry the islands to Larkmoor’s cousins, or to Brume’s.",
    if_larkmoor: "They visit Larkmoor’s cousins, who sing. The visit lasts all winter.",
    if_even: "With the pilots steering by turns they miss both sets of cousins, and have a lovely time.",
    if_brume: "They visit Brume’s cousins, who do not speak before dusk. The visit lasts all winter.",
  },
  Incident {
    topic: :helm,
    weather: :fog,
    title: "The Mountain in the Mist",
    trouble: "In thick fog, the lookouts hear cowbells at their own height. Larkmoor’s pilot cries left, and Brume’s cries right.",
    if_larkmoor: "They go left. Larkmoor clears the peak, and Brume leaves its wine cellar on it.",
    if_even: "It is a minute to midnight, so they go left and then right. There were, it turns out, two mountains.",
    if_brume: "They go right. Brume clears the peak, and Larkmoor leaves its cheese cave on it.",
  },
  Incident {
    topic: :helm,
    weather: :drought,
    title: "The Red Wind",
    trouble: "A sandstorm strands the islands over a desert. Larkmoor wants to make for the hills, and Brume for the sea.",
    if_larkmoor: "They make for the hills. Brume’s gulls resign, and leave on their own.",
    if_even: "Steering by turns, they fetch up at a hilly bit of coast. Each pilot takes the credit.",
    if_brume: "They make for the sea. Larkmoor’s bees find nothing there, and take it out on Larkmoor.",
  },
]
