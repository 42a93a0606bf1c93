// The record of the talks, newest first. Any package in it can be read, and then copied to the
// draft.
import widgets/dialog
import ../play
import ../rules/contract { Contract, Term, Topic }
import ../rules/envoy { Hint }
import ../rules/talks { Exchange }
import ../rules/wording { gist }
import ../topic_icon { TopicIcon }

data Entry { name: Text, package: Contract }

pub view Minutes() {
  var opened: Entry? = none

  <section class="minutes">
    <h2 class="eyebrow">"Minutes"</h2>
    if play.talks.exchanges.is_empty() {
      <p>
        "Nothing has been proposed yet. Give way where your Queen cares least, and watch what the envoy takes back. "
        "Vague words please everyone today, but someone will have to live by them."
      </p>
    } else {
      <p>"Press a package to read it in words."</p>
      <p class="heads"><span>"You proposed"</span><span>"She countered"</span></p>
    }
    <ol>
      for i in reverse 0..play.talks.exchanges.size {
        exchange = play.talks.exchanges.get(i) else continue
        <li>
          <span class="count">"{i + 1}"</span>
          <Package
            name="Your proposal {i + 1}"
            package={exchange.proposal}
            on.open={@opened = value}
          />
          <span class="verdict" class.yes={exchange.reaction.is_yes}>
            {exchange.reaction.label}
          </span>
          if not exchange.reaction.is_yes {
            <Package
              name="Her counteroffer {i + 1}"
              package={exchange.offer}
              on.open={@opened = value}
            />
          }
          if firmness(exchange) is some(words) { <p class="marks">{words}</p> }
          if exchange.hint is some(hint) { <p class="hint">{reported(hint)}</p> }
        </li>
      }
    </ol>
  </section>
  if @opened is some(entry) { <InWords entry={entry} on.close={@opened = none}/> }
}

fn firmness(exchange: Exchange) -> Text? {
  nouns = exchange.marks.topics().map(topic => topic.noun)
  if nouns.is_empty() { return none }
  stood = "You stood firm on {nouns.join(" and ")}."
  topic = exchange.overruled() else return stood
  "{stood} She couldn’t afford both, and amended {topic.noun}."
}

fn reported(hint: Hint) -> Text {
  match hint {
    :pains_most(topic) => "She said that {topic.noun} pained her most."
    :must_not_be_vague(topic) => "To her, vague words on {topic.noun} are as bad as giving in."
  }
}

view Package(name: Str, package: Contract, on.open: Entry) {
  live terms =
    Topic.all.map(topic => "{topic.title}: {gist(topic, package.term(topic))}.").join(" ")

  <button
    class="plain package"
    aria-label="Read: {name}"
    aria-haspopup="dialog"
    data-tip="{name}. {@terms}"
    on.click={on.open(Entry { name, package })}
  >
    for topic in Topic.all { <Tile topic={topic} term={package.term(topic)}/> }
  </button>
}

view Tile(topic: Topic, term: Term) {
  <span class="tile term-{term.name}"><TopicIcon topic={topic}/></span>
}

// It's modal, so that a tap outside it can't land on the parchment.
view InWords(entry: Entry, on.close) {
  fn copy_to_draft() {
    play.make(:redraft(entry.package))
    on.close()
  }

  <dialog.Dialog class="paper in-words" aria-label={entry.name} on.close={on.close()}>
    // The focus starts on neither button, so a second Enter copies nothing.
    <h2 class="sheet-title" tabindex="-1" autofocus>{entry.name}</h2>
    <dl>
      for topic in Topic.all {
        term = entry.package.term(topic)
        <dt><Tile topic={topic} term={term}/>{topic.title}</dt>
        <dd>{gist(topic, term)}</dd>
      }
    </dl>
    <footer>
      <button aria-label="Copy to draft: {entry.name}" on.click={copy_to_draft()}>
        "Copy to draft"
      </button>
      <button class="primary" on.click={on.close()}>"Close"</button>
    </footer>
  </dialog.Dialog>
}
