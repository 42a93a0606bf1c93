// The record of the talks, newest first. Any package in it can be copied back to the draft.
import ../play
import ../rules/contract { Contract, Topic }
import ../rules/envoy { Hint }
import ../rules/talks { Exchange }
import ../rules/wording { gist }
import ../topic_icon { TopicIcon }

pub view Minutes() {
  <section class="minutes">
    <h2 class="eyebrow">"Minutes"</h2>
    if play.talks.exchanges.is_empty() {
      <p>
        "Nothing has been proposed yet. Give way where your Queen cares least, and watch what the envoy takes back. "
        "Vague words please everyone today, but someone will have to live by them."
      </p>
    } else {
      <p class="heads"><span>"You proposed"</span><span>"She countered"</span></p>
    }
    <ol>
      for i in reverse 0..play.talks.exchanges.size {
        exchange = play.talks.exchanges.get(i) else continue
        <li>
          <span class="count">"{i + 1}"</span>
          <Package name="Your proposal {i + 1}" package={exchange.proposal}/>
          <span class="verdict" class.yes={exchange.reaction.is_yes}>
            {exchange.reaction.label}
          </span>
          if not exchange.reaction.is_yes {
            <Package name="Her counteroffer {i + 1}" package={exchange.offer}/>
          }
          if firmness(exchange) is some(words) { <p class="marks">{words}</p> }
          if exchange.hint is some(hint) { <p class="hint">{reported(hint)}</p> }
        </li>
      }
    </ol>
  </section>
}

fn firmness(exchange: Exchange) -> Text? {
  nouns = exchange.marks.topics().map(topic => topic.noun)
  if nouns.is_empty() { return none }
  stood = "You stood firm on {nouns.join(" and ")}."
  topic = exchange.overruled() else return stood
  "{stood} She couldn’t afford both, and amended {topic.noun}."
}

fn reported(hint: Hint) -> Text {
  match hint {
    :pains_most(topic) => "She said that {topic.noun} pained her most."
    :must_not_be_vague(topic) => "To her, vague words on {topic.noun} are as bad as giving in."
  }
}

view Package(name: Str, package: Contract) {
  live terms =
    Topic.all.map(topic => "{topic.title}: {gist(topic, package.term(topic))}.").join(" ")

  <button
    class="plain package"
    aria-label="Copy to draft: {name}"
    data-tip="{name}. {@terms} Click to copy it to your draft."
    on.click={play.make(:redraft(package))}
  >
    for topic in Topic.all {
      <span class="term-{package.term(topic).name}"><TopicIcon topic={topic}/></span>
    }
  </button>
}
