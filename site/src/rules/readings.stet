// What each realm's lawyers make of a clause that's vague, or of a contract that says nothing.
// Each age tests an article once, and has its own pair.
import ./almanac { Age }
import ./contract { Term, Topic }

pub data Readings { larkmoor: Text, brume: Text }

pub fn rival_readings(topic: Topic, term: Term, age: Age) -> Readings? {
  claim (result is not none) == (term == :vague or term == :missing)
  claim if result is some(readings) { readings.larkmoor != readings.brume }

  match term {
    :vague => of_vague_words(topic, age)
    :missing => of_silence(topic, age)
    else => none
  }
}

// Neither realm ever argues that it should pay for the moorings itself.
claim passes_the_bill(:vague, 0) and passes_the_bill(:missing, 0)
claim passes_the_bill(:vague, 1) and passes_the_bill(:missing, 1)
claim passes_the_bill(:vague, 2) and passes_the_bill(:missing, 2)

fn passes_the_bill(term: Term, age: Age) -> Bool {
  argued = rival_readings(:moorings, term, age) else return false
  names_only(argued.larkmoor, "Brume", "Larkmoor") and names_only(argued.brume, "Larkmoor", "Brume")
}

fn names_only(reading: Str, payer: Str, speaker: Str) -> Bool {
  reading.contains(payer) and not reading.contains(speaker)
}

fn of_vague_words(topic: Topic, age: Age) -> Readings {
  match (topic, age) {
    (:altitude, 0) => Readings {
      larkmoor: "Dignity comes with age, and ours is the older crown.",
      brume: "Dignity is a matter of bearing, and they have a pig in their coat of arms.",
    }
    (:altitude, 1) => Readings {
      larkmoor: "Nothing is more dignified than a windmill, and a windmill needs the upper air.",
      brume: "A lighthouse that is looked down on has no dignity at all.",
    }
    (:altitude, _) => Readings {
      larkmoor: "Our Queen is past eighty, and it befits nobody to be above her.",
      brume: "Our king has begun to stoop, and the difference must be made up somehow.",
    }
    (:rain, 0) => Readings {
      larkmoor: "Ours is the need, so theirs should be the affection.",
      brume: "If they had any affection, they would not need so much.",
    }
    (:rain, 1) => Readings {
      larkmoor: "Need is measured in acres, and we have the orchards.",
      brume: "An apple can wait for a drink. An eel cannot.",
    }
    (:rain, _) => Readings {
      larkmoor: "After so many years, affection would suggest that they offer it to us.",
      brume: "It does not say affection for whom. We are devoted to the rain.",
    }
    (:inheritance, 0) => Readings {
      larkmoor: "It is customary to inherit through the bride’s line.",
      brume: "It is customary to inherit through the groom’s.",
    }
    (:inheritance, 1) => Readings {
      larkmoor: "By custom a child belongs where there is room to run about.",
      brume: "By custom a child is put in a boat, and we have the boats.",
    }
    (:inheritance, _) => Readings {
      larkmoor: "The older custom prevails, and ours is so old that nobody can read it.",
      brume: "Ours is the only island with a customs house. It is on the quay.",
    }
    (:shadow, 0) => Readings {
      larkmoor: "Any shadow on a farm is undue. Brume is gloomy already.",
      brume: "We have had more than our share of gloom. Theirs is overdue.",
    }
    (:shadow, 1) => Readings {
      larkmoor: "A shadow is undue if it is noticed, and in all that fog who would?",
      brume: "It says darken. They are so bright that we merely dim them.",
    }
    (:shadow, _) => Readings {
      larkmoor: "One cannot darken Brume. Our scholars have tried.",
      brume: "We have counted their sunny days since the wedding, and nine thousand are due to us.",
    }
    (:moorings, 0) => Readings {
      larkmoor: "Those best placed are those with the forges, which is Brume.",
      brume: "Those best placed are those with the money, which is Larkmoor.",
    }
    (:moorings, 1) => Readings {
      larkmoor: "The rust begins at the damp end, so Brume is placed right beside it.",
      brume: "Larkmoor has the daylight to work by, and could not be better placed.",
    }
    (:moorings, _) => Readings {
      larkmoor: "Brume is forever boasting of its knots. Let it tie some.",
      brume: "Larkmoor calls itself the best place in the sky, and we take it at its word.",
    }
    (:helm, 0) => Readings {
      larkmoor: "The common good is what suits the most people, and we have more.",
      brume: "It says blow. The wind decides, and the wind agrees with us.",
    }
    (:helm, 1) => Readings {
      larkmoor: "The common good is dinner, and we grow it.",
      brume: "It is good for everyone not to hit things, and we own the charts.",
    }
    (:helm, _) => Readings {
      larkmoor: "We have a common, with geese on it. We go where is good for that.",
      brume: "Only a sailor can tell which way the good is blowing.",
    }
  }
}

fn of_silence(topic: Topic, age: Age) -> Readings {
  match (topic, age) {
    (:altitude, 0) => Readings {
      larkmoor: "We were higher on the wedding morning, so higher we stay.",
      brume: "We were higher by the wedding night, and nobody objected.",
    }
    (:altitude, 1) => Readings {
      larkmoor: "Larks go up. It is in the name, and nobody need write it down.",
      brume: "Mist rises. They may take the matter up with nature.",
    }
    (:altitude, _) => Readings {
      larkmoor: "The sky is unclaimed land, and we mean to farm it.",
      brume: "The sky is open water, and we have dropped anchor at the top.",
    }
    (:rain, 0) => Readings {
      larkmoor: "Rain belongs to whoever it was going to land on.",
      brume: "Rain belongs to whoever saw the cloud first.",
    }
    (:rain, 1) => Readings {
      larkmoor: "Where the law is silent, water goes to whoever has planted something.",
      brume: "Rain is only our fog, come home.",
    }
    (:rain, _) => Readings {
      larkmoor: "Our sunshine drew that water up, and we should like it back.",
      brume: "Whatever falls unclaimed is salvage, and salvage goes to sailors.",
    }
    (:inheritance, 0) => Readings {
      larkmoor: "Nobody signed away our heirs, so they are ours.",
      brume: "It went without saying that they are ours. That is why it wasn’t said.",
    }
    (:inheritance, 1) => Readings {
      larkmoor: "Failing any rule, a child goes with its mother, who did the work.",
      brume: "Failing any rule, we go by the nose, and that is Osric’s.",
    }
    (:inheritance, _) => Readings {
      larkmoor: "A family tree is a tree, and so a matter for our gardeners.",
      brume: "A royal line is a line, and what is on the end of it is our catch.",
    }
    (:shadow, 0) => Readings {
      larkmoor: "We have always had the sun, and never agreed to give it up.",
      brume: "Nothing forbids an island to stand where it likes.",
    }
    (:shadow, 1) => Readings {
      larkmoor: "Nothing says who has the sun, but it is on our flag.",
      brume: "Nothing says who has the sun, so it must be our turn.",
    }
    (:shadow, _) => Readings {
      larkmoor: "It is their shadow. They should keep it at home, as we do our bull.",
      brume: "A shadow is not trespass. It does not even bend their grass.",
    }
    (:moorings, 0) => Readings {
      larkmoor: "Brume drifted into us, and must pay for staying.",
      brume: "Larkmoor threw the first rope, and must keep it up.",
    }
    (:moorings, 1) => Readings {
      larkmoor: "No rule says who pays, but it is Brume that tugs.",
      brume: "By the custom of every harbor, Larkmoor owes us for the berth.",
    }
    (:moorings, _) => Readings {
      larkmoor: "Brume has worn them out, coming over for the weather.",
      brume: "Larkmoor is the heavier, and has not been getting any lighter.",
    }
    (:helm, 0) => Readings {
      larkmoor: "The larger island leads, as a cow leads its calf.",
      brume: "The better sailors lead. They navigate by asking the way.",
    }
    (:helm, 1) => Readings {
      larkmoor: "Nobody was made captain, so it goes by age, and we are the elder.",
      brume: "Nobody was made captain, but only we know which end is the front.",
    }
    (:helm, _) => Readings {
      larkmoor: "We carry the cargo, and the cargo decides where a ship is going.",
      brume: "In the absence of orders, farmers are passengers.",
    }
  }
}
