// What each realm's lawyers make of a clause that's vague, or of a contract that says nothing.
import ./contract { Term, Topic }

pub data Readings { larkmoor: Text, brume: Text }

pub fn rival_readings(topic: Topic, term: Term) -> Readings? {
  claim (result is not none) == (term == :vague or term == :missing)
  claim if result is some(readings) { readings.larkmoor != readings.brume }

  match term {
    :vague => of_vague_words(topic)
    :missing => of_silence(topic)
    else => none
  }
}

// Neither realm ever argues that it should pay for the moorings itself.
claim every term: Term {
  if rival_readings(:moorings, term) is some(argued) {
    names_only(argued.larkmoor, "Brume", "Larkmoor")
      and names_only(argued.brume, "Larkmoor", "Brume")
  }
}

fn names_only(reading: Str, payer: Str, speaker: Str) -> Bool {
  reading.contains(payer) and not reading.contains(speaker)
}

fn of_vague_words(topic: Topic) -> Readings {
  match topic {
    :altitude => Readings {
      larkmoor: "Dignity comes with age, and ours is the older crown.",
      brume: "Dignity is a matter of bearing, and they have a pig in their coat of arms.",
    }
    :rain => Readings {
      larkmoor: "Ours is the need, so theirs should be the affection.",
      brume: "If they had any affection, they would not need so much.",
    }
    :inheritance => Readings {
      larkmoor: "It is customary to inherit through the bride’s line.",
      brume: "It is customary to inherit through the groom’s.",
    }
    :shadow => Readings {
      larkmoor: "Any shadow on a farm is undue. Brume is gloomy already.",
      brume: "We have had more than our share of gloom. Theirs is overdue.",
    }
    :moorings => Readings {
      larkmoor: "Those best placed are those with the forges, which is Brume.",
      brume: "Those best placed are those with the money, which is Larkmoor.",
    }
    :helm => Readings {
      larkmoor: "The common good is what suits the most people, and we have more.",
      brume: "It says blow. The wind decides, and the wind agrees with us.",
    }
  }
}

fn of_silence(topic: Topic) -> Readings {
  match topic {
    :altitude => Readings {
      larkmoor: "We were higher on the wedding morning, so higher we stay.",
      brume: "We were higher by the wedding night, and nobody objected.",
    }
    :rain => Readings {
      larkmoor: "Rain belongs to whoever it was going to land on.",
      brume: "Rain belongs to whoever saw the cloud first.",
    }
    :inheritance => Readings {
      larkmoor: "Nobody signed away our heirs, so they are ours.",
      brume: "It went without saying that they are ours. That is why it wasn’t said.",
    }
    :shadow => Readings {
      larkmoor: "We have always had the sun, and never agreed to give it up.",
      brume: "Nothing forbids an island to stand where it likes.",
    }
    :moorings => Readings {
      larkmoor: "Brume drifted into us, and must pay for staying.",
      brume: "Larkmoor threw the first rope, and must keep it up.",
    }
    :helm => Readings {
      larkmoor: "The larger island leads, as a cow leads its calf.",
      brume: "The better sailors lead. They navigate by asking the way.",
    }
  }
}
