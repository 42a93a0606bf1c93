// What each article has done to the bond.
import fields
import extra/data_table
import ../rules/contract { Contract, Topic }
import ../rules/marriage { Episode, net_change }
import ../rules/wording { gist }

pub data Entry { article: Int, title: Text, change: Int }
pub Entry is fields.Fields

// `terms` are shown beside the figures, along with any in `earlier` that they replaced.
pub view Ledger(episodes: [Episode], terms: Contract? = none, earlier: Contract? = none) {
  live columns = [
    data_table.column("title", "Article", sortable: false),
    data_table.column("terms", "In force", has_data: false),
    data_table.column("change", "Bond", sortable: false, numeric: true),
  ].filter(column => column.has_data or terms is not none)
  live entries = Topic.all.map(topic => Entry {
    article: Int(topic),
    title: topic.title,
    change: net_change(episodes, topic),
  })

  live table = data_table.table(@entries, entry => "{entry.article}", @columns)

  <data_table.Table table={@table} label="Ledger" class="ledger" cards={false}>
    view cell(entry, field) {
      topic = Topic.all[entry.article]
      match field {
        "title" => "{entry.title}"
        "change" => <Figure change={entry.change}/>
        else => if terms is some(now) {
          <InForce topic={topic} now={now} earlier={earlier else now}/>
        }
      }
    }
  </data_table.Table>
}

pub view Figure(change: Int) {
  <b class.gain={change > 0} class.loss={change < 0}>{with_sign(change)}</b>
}

view InForce(topic: Topic, now: Contract, earlier: Contract) {
  term = now.term(topic)

  <span class="gist term-{term.name}">{gist(topic, term)}</span>
  if earlier.term(topic) != term { <small>" was {gist(topic, earlier.term(topic))}"</small> }
}

fn with_sign(change: Int) -> Text {
  if change == 0 { return "0" }
  if change < 0 { "−{-change}" } else { "+{change}" }
}

expect [-5, 0, 2].map(change => with_sign(change)) == ["−5", "0", "+2"]
