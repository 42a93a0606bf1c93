// The envoy's priorities, published at last, so that the player can check each of her answers.
import fields
import extra/data_table
import ../pips { Pips }
import ../play
import ../rules/almanac { Age, opening_year }
import ../rules/contract { Contract, Topic }
import ../rules/stakes { Weight }
import ../rules/wording { gist }
import ../term_tag { TermTag }

pub data TopicRow { title: Text, queen: Weight, envoy: Weight, signed: Text, cost: Int, best: Text }
pub TopicRow is fields.Fields

pub data ExchangeRow { number: Int, cost: Int, answer: Text, made: Text }
pub ExchangeRow is fields.Fields

pub data VersionRow { age: Age, title: Text, cost: Int }
pub VersionRow is fields.Fields

pub view SecretPapers() {
  live envoy = play.parties.envoy

  <section class="paper">
    <h2 class="headline">"Found in the envoy’s hat"</h2>
    <p class="orders">
      "“Murk: for each article, multiply how much we care by 4 if they get their way, by 2 if it is halved, and by 1 if it is vague or left out. "
      "But vague words on " <b>{@envoy.sticking_point.noun}</b> " count as 4. "
      "Sign anything that comes to " <b>"{@envoy.allowance}"</b> " or less. Then eat this.”"
    </p>
    <Priorities/>
    if play.game.has_signed() {
      <h3 class="headline">"What each signing cost her"</h3>
      <Signings/>
    }
    <h3 class="headline">"How she judged your proposals"</h3>
    <Judgments/>
  </section>
}

view Priorities() {
  live columns = topic_columns(play.versions.ages_signed().size)
  live rows = Topic.all.map(topic => topic_row(topic))
  live table = data_table.table(@rows, row => row.title, @columns)

  <data_table.Table table={@table} label="Priorities" class="priorities">
    view cell(row, field) {
      match field {
        "queen" => <Pips who="Larkmoor" weight={row.queen}/>
        "envoy" => <span class="term-brume"><Pips who="Brume" weight={row.envoy}/></span>
        else => "{@table.cell_text(row, field)}"
      }
    }
  </data_table.Table>
}

fn topic_columns(signings: Int) -> List<data_table.Column> {
  var columns: List<data_table.Column> = [
    data_table.column("title", "Article"),
    data_table.column("queen", "Larkmoor cared"),
    data_table.column("envoy", "Brume cared"),
    data_table.column("best", "Best plain bargain", sortable: false),
  ]
  if signings > 0 {
    label = if signings == 1 { "Your contract" } else { "As first signed" }
    columns.push(data_table.column("signed", label, sortable: false))
    columns.push(data_table.column("cost", "Cost to her", numeric: true))
  }

  columns
}

fn topic_row(topic: Topic) -> TopicRow {
  term = play.versions.terms(play.versions.first_signed() else 0).term(topic)
  TopicRow {
    title: topic.title,
    queen: play.parties.queen.stakes.weight(topic),
    envoy: play.parties.envoy.stakes.weight(topic),
    signed: gist(topic, term),
    cost: play.parties.envoy.clause_cost(topic, term),
    best: gist(topic, play.parties.best_bargain.term(topic)),
  }
}

view Signings() {
  live columns = [
    data_table.column("title", "Version", sortable: false),
    data_table.column("terms", "Its terms", has_data: false),
    data_table.column("cost", "Cost to her", numeric: true),
  ]
  live rows = play.versions.ages_signed().map(age => version_row(age))
  live table = data_table.table(@rows, row => row.title, @columns)

  <data_table.Table table={@table} label="Signings" class="signings">
    view cell(row, field) {
      match field {
        "terms" => <Terms package={play.versions.terms(row.age)}/>
        else => "{@table.cell_text(row, field)}"
      }
    }
  </data_table.Table>
}

fn version_row(age: Age) -> VersionRow {
  kind = if play.versions.is_first_contract(age) { "Contract" } else { "Codicil" }
  title = if age == 0 { "Wedding contract" } else { "{kind} of year {opening_year(age)}" }
  VersionRow { age, title, cost: play.parties.envoy.cost(play.versions.terms(age)) }
}

view Judgments() {
  live columns = [
    data_table.column("number", "Exchange"),
    data_table.column("answer", "Her answer"),
    data_table.column("made", "When", sortable: false),
    data_table.column("proposal", "You proposed", has_data: false),
    data_table.column("cost", "Cost to her", numeric: true),
  ]
  live rows = List.filled_by(play.talks.exchanges.size, index => exchange_row(index))
  live table = data_table.table(@rows, row => "{row.number}", @columns)

  <data_table.Table
    table={@table}
    label="Judgments"
    class="judgments"
    empty="You never proposed anything."
  >
    view cell(row, field) {
      match field {
        "proposal" => <Proposal number={row.number}/>
        else => "{@table.cell_text(row, field)}"
      }
    }
  </data_table.Table>
}

view Proposal(number: Int) {
  exchange = play.talks.exchanges.get(number - 1) else return

  <Terms package={exchange.proposal}/>
}

view Terms(package: Contract) {
  <div class="terms">
    for topic in Topic.all {
      <TermTag topic={topic} term={package.term(topic)}/>
    }
  </div>
}

fn exchange_row(index: Int) -> ExchangeRow {
  exchange = play.talks.exchanges[index]
  cost = play.parties.envoy.cost(exchange.proposal)
  age = play.game.age_of_proposal(index)
  made = if age == 0 { "Before the wedding" } else { "Year {opening_year(age)}" }
  ExchangeRow { number: index + 1, cost, answer: exchange.reaction.label, made }
}
