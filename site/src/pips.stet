import ./rules/stakes { Weight }

// Shows how much someone cares about a topic.
pub view Pips(who: Str, weight: Weight) {
  <span class="pips" role="img" aria-label="{who} cares {weight} out of 6">
    for pip in 1..=6 { <i class.lit={pip <= weight}></i> }
  </span>
}
