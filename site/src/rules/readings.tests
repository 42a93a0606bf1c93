// Checks that each realm argues its own side. A reading that says only "we" or "they" is told by
// what the realm is: Larkmoor is the old, large and sunny one, and the bride's. Brume is the gloomy
// one, whose people sail.
import ./samples { tells_of_a_contract }

table larkmoors_pleas(topic: Topic, term: Term) -> List<Text> {
  :altitude    | :vague => ["ours is the older crown", "a windmill", "Our Queen"]
  :altitude    | _      => ["higher we stay", "Larks go up", "we mean to farm it"]
  :rain        | :vague => ["Ours is the need", "we have the orchards", "they offer it to us"]
  :rain        | _      => ["going to land on", "whoever has planted something", "Our sunshine"]
  :inheritance | :vague => ["the bride’s", "room to run about", "older custom"]
  :inheritance | _      => ["Nobody signed away our heirs", "its mother", "a matter for our gardeners"]
  :shadow      | :vague => ["Brume is gloomy already", "in all that fog", "cannot darken Brume"]
  :shadow      | _      => ["We have always had the sun", "on our flag", "keep it at home"]
  :moorings    | :vague => ["which is Brume", "Brume is placed", "Brume is forever boasting"]
  :moorings    | _      => ["Brume drifted into us, and must pay", "Brume that tugs", "Brume has worn them out"]
  :helm        | :vague => ["the most people, and we have more", "we grow it", "We have a common"]
  :helm        | _      => ["The larger island leads", "we are the elder", "We carry the cargo"]
}

table brumes_pleas(topic: Topic, term: Term) -> List<Text> {
  :altitude    | :vague => ["they have a pig", "lighthouse", "Our king"]
  :altitude    | _      => ["We were higher by the wedding night", "Mist rises", "we have dropped anchor"]
  :rain        | :vague => ["they would not need so much", "An eel cannot", "We are devoted to the rain"]
  :rain        | _      => ["saw the cloud first", "our fog", "salvage goes to sailors"]
  :inheritance | :vague => ["the groom’s", "put in a boat", "on the quay"]
  :inheritance | _      => ["without saying that they are ours", "that is Osric’s", "our catch"]
  :shadow      | :vague => ["more than our share of gloom", "we merely dim them", "their sunny days"]
  :shadow      | _      => ["stand where it likes", "must be our turn", "bend their grass"]
  :moorings    | :vague => ["which is Larkmoor", "Larkmoor has the daylight", "Larkmoor calls itself the best place"]
  :moorings    | _      => ["Larkmoor threw the first rope, and must keep it up", "Larkmoor owes us", "Larkmoor is the heavier"]
  :helm        | :vague => ["the wind agrees with us", "we own the charts", "a sailor"]
  :helm        | _      => ["The better sailors lead", "we know which end is the front", "farmers are passengers"]
}

test "each realm reads an open clause in its own favor" {
  topic = each(Topic.all)
  term = each(Term.vague, Term.missing)
  age: Age = each(0..=2)
  argued = rival_readings(topic, term, age) else panic("an open clause has no readings")
  both = [argued.larkmoor, argued.brume]
  expect both.map(it => it.contains(larkmoors_pleas(topic, term)[age])) == [true, false]
  expect both.map(it => it.contains(brumes_pleas(topic, term)[age])) == [false, true]
}

test "no reading is used twice, and those of silence suit an elopement" {
  var heard = Set<Text>()
  for topic in Topic.all {
    for age in 0..=2 {
      (vague, silent) = (of_vague_words(topic, age), of_silence(topic, age))
      for words in [vague.larkmoor, vague.brume, silent.larkmoor, silent.brume] { heard.add(words) }
      expect not tells_of_a_contract("{silent.larkmoor} {silent.brume}")
    }
  }

  expect heard.size == 72
}
