// The draft of the contract, which the player amends and proposes.
import ../married/ledger { Figure }
import ../pips { Pips }
import ../play
import ../rules/almanac { opening_year }
import ../rules/contract { Term, Topic }
import ../rules/marriage { net_change }
import ../rules/talks { Obstacle }
import ../rules/wording { clause, gist }
import ../topic_icon { TopicIcon }
import ./favor_meter { FavorMeter }

pub view Parchment() {
  <section class="paper parchment" aria-label="Your draft">
    <header>
      <h2 class="sheet-title">{heading()}</h2>
      <p>
        <span class="diamond">"◆"</span>
        " what your Queen cares about "
        <i class="seal"></i>
        " the envoy’s offer"
        if play.game.has_signed() { " " <span class="in-force">"in force"</span> }
      </p>
      if not play.is_envoy_back {
        <p class="lifetime">
          "Your twelve exchanges must last a lifetime. Any that you save can be spent at the anniversaries, in years 13 and 26."
        </p>
      }
      <p class="firmness">
        "Stand firm on one or two articles, and her counteroffer will leave them alone if it can."
      </p>
    </header>
    for topic in Topic.all { <Article topic={topic}/> }
    <footer><FavorMeter/><Proposal/></footer>
  </section>
}

fn heading() -> Text {
  if not play.is_envoy_back { return "Articles of Marriage" }
  year = opening_year(play.game.age_to_settle())
  if play.game.has_signed() { "Codicil of Year {year}" } else { "Articles of Year {year}" }
}

view Article(topic: Topic) {
  <div class="article topic-{topic.name}">
    <div class="heading">
      <h3><span><TopicIcon topic={topic}/></span>{topic.title}</h3>
      <Pips who="The Queen" weight={play.parties.queen.stakes.weight(topic)}/>
      if play.is_envoy_back {
        so_far = play.life.episodes_before(play.game.age_to_settle())
        <p class="figure">"Ledger " <Figure change={net_change(so_far, topic)}/></p>
      }
    </div>
    <div class="choices" role="radiogroup" aria-label={topic.title}>
      for term in Term.all { <Choice topic={topic} term={term}/> }
    </div>
    <p class="wording">{clause(play.draft, topic) else "(The draft says nothing of this.)"}</p>
    <Mark topic={topic}/>
  </div>
}

view Mark(topic: Topic) {
  <div class="mark">
    <label>
      <input
        type="checkbox"
        aria-label="Stand firm on {topic.noun}"
        checked={play.marks.has(topic)}
        disabled={not play.marks.can_mark(topic)}
        on.change={play.make(:mark(topic, checked))}
      />
      "Stand firm"
    </label>
    if not play.marks.can_mark(topic) { <small>"Two at most. Release one."</small> }
  </div>
}

view Choice(topic: Topic, term: Term) {
  <label class="choice term-{term.name}">
    <input
      type="radio"
      name={topic.name}
      checked={play.draft.term(topic) == term}
      on.change={play.make(:redraft(play.draft.amended(topic, term)))}
    />
    <span class.in-force={play.versions.latest()?.term(topic) == term}>{gist(topic, term)}</span>
    if play.talks.offer.term(topic) == term {
      <i class="seal" role="img" aria-label="her offer"></i>
    }
  </label>
}

view Proposal() {
  live obstacle = play.talks.obstacle(play.draft)
  live left = play.talks.exchanges_left()

  <div class="proposal">
    <button class="primary" disabled={@obstacle is not none} on.click={propose()}>
      "Propose these terms"
    </button>
    <small>"{@left.with_noun("exchange", "exchanges")} left"</small>
    if advice(@obstacle, @left) is some(words) { <small class="advice">{words}</small> }
  </div>
}

// On a narrow screen the envoy is above the parchment, where her answer would be missed.
fn propose() {
  play.make(:propose)
  Window.scroll_into_view("envoy")
}

fn advice(obstacle: Obstacle?, exchanges_left: Int) -> Text? {
  match obstacle {
    some(:out_of_time) if not play.can_sign => "Time is up. Things will have to stand."
    some(:out_of_time) if play.is_envoy_back => "Time is up. Sign her offer, or let things stand."
    some(:out_of_time) => "Time is up. Sign her offer."
    some(:already_offered) if not play.can_sign => "These terms are already in force."
    some(:already_offered) => "This is her offer. You can sign it."
    some(:already_refused) => "She has refused these terms."
    none if exchanges_left == 1 => "Last one! A no may cost you her present offer."
    none => none
  }
}
