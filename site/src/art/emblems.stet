// The things in the sky that stand for the clauses. Each goes to the island that its clause favors,
// and wanders between the two if the clause is vague.
import ../rules/contract { Topic }
import ./scene { Scene, docked }

pub view Sun(shown: Scene) {
  <Placed shown={shown} topic={Topic.shadow} reach={330} y={56}>
    <g class="sun">
      <circle r="62" opacity="0.15"/>
      <circle r="44" opacity="0.3"/>
      <circle r="29"/>
    </g>
  </Placed>
}

pub view RainCloud(shown: Scene) {
  if shown.terms.term(:rain) == :missing { return }
  <Placed shown={shown} topic={Topic.rain} reach={shown.distance - 85} y={108}>
    for i in -3..=3 {
      <path class="drizzle" d="M{i * 12} {8 + i.floor_mod(2) * 7}v{56 - i * i * 2}"/>
    }
    <path
      class="rain-cloud"
      d="M-40 12a15 15 0 0 1-2-30a21 21 0 0 1 36-14a19 19 0 0 1 33 10a17 17 0 1 1 12 34z"
    />
  </Placed>
}

pub view Crown(shown: Scene) {
  if shown.terms.term(:inheritance) == :missing { return }

  side = shown.favored_side(:inheritance)

  <Placed
    shown={shown}
    topic={Topic.inheritance}
    reach={shown.distance + 7 * side - 3}
    y={if side == 0 { 192 } else { shown.lawn(side) - 136 }}
  >
    <path class="crown" d="M-15 10l-5-22 11 9 9-15 9 15 11-9-5 22z"/>
    <circle fill="#b5323a" cy="3" r="3"/>
  </Placed>
}

view Placed(shown: Scene, topic: Topic, reach: Int, y: Int, children: view()) {
  <g
    class="placed emblem-{topic.name}"
    style.translate="{reach * shown.favored_side(topic)}px {y}px"
  >
    <g class.wandering={shown.terms.term(topic) == :vague}>children()</g>
  </g>
}

// An island that steers has a sail on its outer edge.
pub view Sail(shown: Scene, side: Int) {
  term = shown.terms.term(:helm)

  if term == :missing or shown.favored_side(:helm) == -side { return }
  <g
    class="sail"
    class.wavering={term == :vague}
    transform="scale({side} 1) translate(128 2) rotate(9)"
  >
    <path fill="#fffaf0" d="M2-78q40 30 32 62l-32 4z"/>
    <path
      fill={if side < 0 { "#cf5538" } else { "#35599a" }}
      d="M2-48l27-1 4 13-31 2zM1-92l20 5-20 6z"
    />
    <path fill="#5f3f2c" d="M-1.5 0v-92h3v92z"/>
  </g>
}

// Each half of the chain has the color of the island that pays for it.
pub view Moorings(shown: Scene) {
  term = shown.terms.term(:moorings)

  if term != :missing {
    for side in [-1, 1] {
      reach = side * (shown.distance - 105)
      is_larkmoors = term == :brume or (term == :even and side < 0)
      <path
        class="chain"
        class.larkmoors={is_larkmoors}
        class.wavering={term == :vague}
        d="M0 325Q{reach / 2} 325 {reach} {shown.lawn(side) + 28}"
      />
    }
  }
  if shown.distance == docked { <Bridge left={shown.lawn(-1)} right={shown.lawn(1)}/> }
}

view Bridge(left: Int, right: Int) {
  span = "M-46 {left + 3}Q0 272 46 {right + 3}"

  <path class="planks" d={span}/>
  <path class="rope" d={span}/>
  <path class="rope" d={span} transform="translate(0 -14)"/>
  <path class="rope" d="M-46 {left + 3}v-18M46 {right + 3}v-18"/>
}
