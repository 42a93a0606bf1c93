// The bond between the islands, year by year.
import ../rules/almanac { last_year }
import ../rules/marriage { Page, wedding_bond }

// `rival` is another marriage to compare with, which is drawn as a dashed line.
pub view BondChart(pages: [Page], rival: [Page] = []) {
  live bond = pages.last()?.bond else wedding_bond

  <svg
    class="chart"
    viewBox="-34 -10 580 134"
    role="img"
    aria-label="The bond over the years, now {@bond}"
  >
    for level in [0, 50, 100] {
      <path class="rule" class.brink={level == 0} d="M0 {y(level)}H{x(last_year)}"/>
      <text x="-8" y={y(level) + 4} text-anchor="end">"{level}"</text>
    }
    for year in 0..=last_year by 10 {
      <text x={x(year)} y="118" text-anchor="middle">
        if year == 0 { "Wedding" } else { "Year {year}" }
      </text>
    }
    <text class="warning-label" x="4" y="95">"the islands undock"</text>
    if not rival.is_empty() { <polyline class="rival" points={points(rival)}/> }
    <polyline class="bond" points={points(pages)}/>
    <circle class="wedding" cy={y(wedding_bond)} r="4"/>
    for i, told in pages key i {
      <circle
        class.quarrel={told.temper.is_quarrel}
        cx={x(told.dispute.event.year)}
        cy={y(told.bond)}
        r="4"
        data-tip="{told.dispute.event.incident.title}: {told.bond}"
      />
    }
  </svg>
}

fn x(year: Int) -> Int { year * 13 }

fn y(bond: Int) -> Int { 100 - bond }

fn points(pages: [Page]) -> Text {
  var line = "0,{y(wedding_bond)}"
  for told in pages { line += " {x(told.dispute.event.year)},{y(told.bond)}" }
  line
}
