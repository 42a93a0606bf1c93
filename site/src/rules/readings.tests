// Checks that each realm argues its own side. A reading that says only "we" or "they" is told by
// what the realm is: Larkmoor is the old, large and sunny one, and the bride's. Brume is the gloomy
// one, whose people sail.

table larkmoors_plea(topic: Topic, term: Term) -> Str {
  :altitude    | :vague => "ours is the older crown"
  :altitude    | _      => "higher we stay"
  :rain        | :vague => "Ours is the need"
  :rain        | _      => "going to land on"
  :inheritance | :vague => "the bride’s"
  :inheritance | _      => "Nobody signed away our heirs"
  :shadow      | :vague => "Brume is gloomy already"
  :shadow      | _      => "We have always had the sun"
  :moorings    | :vague => "which is Brume"
  :moorings    | _      => "Brume drifted into us, and must pay"
  :helm        | :vague => "the most people, and we have more"
  :helm        | _      => "The larger island leads"
}

table brumes_plea(topic: Topic, term: Term) -> Str {
  :altitude    | :vague => "they have a pig"
  :altitude    | _      => "We were higher by the wedding night"
  :rain        | :vague => "they would not need so much"
  :rain        | _      => "saw the cloud first"
  :inheritance | :vague => "the groom’s"
  :inheritance | _      => "without saying that they are ours"
  :shadow      | :vague => "more than our share of gloom"
  :shadow      | _      => "stand where it likes"
  :moorings    | :vague => "which is Larkmoor"
  :moorings    | _      => "Larkmoor threw the first rope, and must keep it up"
  :helm        | :vague => "the wind agrees with us"
  :helm        | _      => "The better sailors lead"
}

test "each realm reads an open clause in its own favor" {
  topic = each(Topic.all)
  term = each(Term.vague, Term.missing)
  argued = rival_readings(topic, term) else panic("an open clause has no readings")
  both = [argued.larkmoor, argued.brume]
  expect both.map(it => it.contains(larkmoors_plea(topic, term))) == [true, false]
  expect both.map(it => it.contains(brumes_plea(topic, term))) == [false, true]
}
