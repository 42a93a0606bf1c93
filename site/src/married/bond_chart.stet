// The bond between the islands, year by year.
import ../rules/almanac { last_year }
import ../rules/marriage { Episode, wedding_bond }

// `rival` is another marriage to compare with, which is drawn as a dashed line.
pub view BondChart(episodes: [Episode], rival: [Episode] = []) {
  live bond = episodes.last()?.bond else wedding_bond

  <svg
    class="chart"
    viewBox="-34 -10 580 134"
    role="img"
    aria-label="The bond over the years, now {@bond}"
  >
    for level in [0, 50, 100] {
      <path class="rule" class.brink={level == 0} d="M0 {y(level)}H{x(last_year)}"/>
      <text x="-8" y={y(level) + 4} text-anchor="end">"{level}"</text>
    }
    for year in 0..=last_year by 10 {
      <text x={x(year)} y="118" text-anchor="middle">
        if year == 0 { "Wedding" } else { "Year {year}" }
      </text>
    }
    <text class="warning-label" x="4" y="95">"the islands undock"</text>
    if not rival.is_empty() { <polyline class="rival" points={points(rival)}/> }
    <polyline class="bond" points={points(episodes)}/>
    <circle class="wedding" cy={y(wedding_bond)} r="4"/>
    for i, episode in episodes key i {
      <circle
        class.quarrel={episode.temper.is_quarrel}
        cx={x(episode.dispute.event.year)}
        cy={y(episode.bond)}
        r="4"
        data-tip="{episode.dispute.event.incident.title}: {episode.bond}"
      />
    }
  </svg>
}

fn x(year: Int) -> Int { year * 13 }

fn y(bond: Int) -> Int { 100 - bond }

fn points(episodes: [Episode]) -> Text {
  var line = "0,{y(wedding_bond)}"
  for episode in episodes { line += " {x(episode.dispute.event.year)},{y(episode.bond)}" }
  line
}
