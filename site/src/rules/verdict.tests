test "each epitaph goes with its own mood and ending" {
  // Each row runs from a golden ending to an undocking.
  (mood, signs): (Mood, List<Text>) = each(
    (:delighted, ["on each island", "duke", "not been mentioned since", "a kind of fog"]),
    (:content, ["pear", "pension", "legal profession", "seemed a good idea"]),
    (:displeased, ["never forgave you", "it is on Brume", "distant cloud", "the other one"]),
  )
  for i, ending in Ending.all { expect epitaph(mood, ending).contains(signs[i]) }
}
