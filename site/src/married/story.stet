// One episode of married life: what happened, what the contract said, and what came of it.
import ../play
import ../rules/almanac { opening_year }
import ../rules/dispute { Dispute }
import ../rules/incident { Way }
import ../rules/marriage { Episode }
import ../rules/temper { Temper }

pub view Story(episode: Episode) {
  dispute = episode.dispute

  <article class="story" class.quarrel={episode.temper.is_quarrel}>
    <header>
      <p class="eyebrow">"Year {dispute.event.year}"</p>
      <h2 class="page-title">{dispute.event.incident.title}</h2>
    </header>
    <p>{dispute.event.incident.trouble}</p>
    <Citation dispute={dispute}/>
    if dispute.readings is some(readings) {
      <div class="readings">
        <p class="term-larkmoor"><b>"Larkmoor’s reading "</b>{readings.larkmoor}</p>
        <p class="term-brume"><b>"Brume’s reading "</b>{readings.brume}</p>
      </div>
    }
    <p class="outcome">{dispute.outcome()}</p>
    <footer>
      <b class="stamp">{stamp(episode)}</b>
      <small>{moral(episode.temper, dispute.way)}</small>
    </footer>
  </article>
}

view Citation(dispute: Dispute) {
  topic = dispute.topic()

  <figure class="term-{dispute.term.name}">
    if play.versions.in_force(dispute.event.age()) is none {
      <figcaption>{topic.title}</figcaption>
      <p class="silence">"Nothing was ever signed. The clerks consult the ceiling."</p>
    } else {
      <figcaption>
        "Article {topic.numeral}, {topic.title}"
        if dispute.citation is not none and dispute.codicil is some(age) {
          ", as changed by the codicil of year {opening_year(age)}"
        }
      </figcaption>
      match (dispute.citation, dispute.codicil) {
        (some(words), _) => <blockquote>{words}</blockquote>
        (none, some(age)) => <p class="silence">
          "The codicil of year {opening_year(age)} struck this clause out. The clerks hold the blot up to the light."
        </p>
        (none, none) => <p class="silence">
          "The clerks search both sides of the parchment. It says nothing."
        </p>
      }
    }
  </figure>
}

fn stamp(episode: Episode) -> Text {
  if episode.temper.is_quarrel { return "Quarrel −{-episode.change}" }
  if episode.change == 0 {
    "Accommodation: the bond is full"
  } else {
    "Accommodation +{episode.change}"
  }
}

table moral(temper: Temper, way: Way) -> Str {
  :gracious  | :even     => "Fair shares leave nothing to resent."
  :gracious  | :larkmoor => "Brume keeps its word with good grace."
  :gracious  | :brume    => "Larkmoor keeps its word with good grace."
  :resentful | :larkmoor => "The words are plain, and Brume resents them."
  :resentful | _         => "The words are plain, and Larkmoor resents them."
  :generous  | _         => "There was goodwill enough to meet halfway."
  :bitter    | :larkmoor => "Larkmoor forces its reading. Brume will remember."
  :bitter    | _         => "Brume forces its reading. Larkmoor will remember."
}
