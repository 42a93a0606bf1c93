// The three births of a marriage, which test the clause on inheritance. Each has two tellings.
import ./incident { Incident }

pub fn firstborn(child: Str) -> List<Incident> {
  [
    Incident {
      topic: :inheritance,
      weather: :lanterns,
      title: "{child} Is Born",
      trouble: "Wren and Osric’s first child arrives at dawn, in the exact middle of the bridge. Two royal nurses are waiting, each with a cradle.",
      if_larkmoor: "{child} is carried to Larkmoor as its heir. Brume’s cradle is used for keeping maps in.",
      if_even: "{child} is named heir to both. The cradle is hung from a pulley, and crosses on Sundays.",
      if_brume: "{child} is carried to Brume as its heir. Larkmoor’s cradle is planted with geraniums.",
    },
    Incident {
      topic: :inheritance,
      weather: :lanterns,
      title: "A Name for {child}",
      trouble: "Wren and Osric have a first child, with Larkmoor’s ears and Brume’s frown. The herald needs to know what to shout.",
      if_larkmoor: "He shouts “{child} of Larkmoor!” Brume’s twenty-one guns fire about four.",
      if_even: "He shouts “{child} of Both!” and is given a lozenge by each island.",
      if_brume: "He shouts “{child} of Brume!” Larkmoor quietly unpicks six hundred banners.",
    },
  ]
}

pub fn second_child(child: Str) -> List<Incident> {
  [
    Incident {
      topic: :inheritance,
      weather: :lanterns,
      title: "{child} Makes Two",
      trouble: "A second child is born during a meteor shower. Both islands feel that this one, surely, is theirs.",
      if_larkmoor: "{child} is raised on Larkmoor. Brume sends a toy lighthouse every year, with no note.",
      if_even: "{child} is raised on both by turns, and learns to ask for pudding twice.",
      if_brume: "{child} is raised on Brume. Larkmoor sends a basket of apples every year, with no note.",
    },
    Incident {
      topic: :inheritance,
      weather: :lanterns,
      title: "{child}, Who Floats",
      trouble: "The second child is born slightly lighter than air, a sign of great luck for whichever realm holds the string.",
      if_larkmoor: "{child} is tethered on Larkmoor, as its heir. Brume watches through a telescope.",
      if_even: "{child} is given two strings, and grows up heir to both and hard to catch.",
      if_brume: "{child} is tethered on Brume, as its heir. Larkmoor watches from the top of the mill.",
    },
  ]
}

pub fn grandchild(child: Str, parent: Str) -> List<Incident> {
  [
    Incident {
      topic: :inheritance,
      weather: :lanterns,
      title: "{child}, Child of {parent}",
      trouble: "{parent} has married a balloonist, and now there is a grandchild. Lawyers who were young at the wedding are wheeled out to say whose.",
      if_larkmoor: "{child} will have Larkmoor’s crown first. Brume’s is sent away to be kept from moths.",
      if_even: "{child} will have both crowns, and for now is able to sit in either.",
      if_brume: "{child} will have Brume’s crown first. Larkmoor’s is sent away to be kept from moths.",
    },
    Incident {
      topic: :inheritance,
      weather: :lanterns,
      title: "A Spoon for {child}",
      trouble: "{parent}’s baby is the first grandchild. Each island has an ancient spoon, from which only its heir may be fed.",
      if_larkmoor: "{child} is fed from Larkmoor’s spoon. Brume’s is returned to its case, loudly.",
      if_even: "{child} is fed from both spoons, and drops them over the edge on the same day.",
      if_brume: "{child} is fed from Brume’s spoon. Larkmoor’s is returned to its case, loudly.",
    },
  ]
}
