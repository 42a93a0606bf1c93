import ./rules/contract { Term, Topic }
import ./rules/wording { gist }

// A clause in brief, in the color of its term.
pub view TermTag(topic: Topic, term: Term) {
  <span class="tag term-{term.name}">"{topic.title}: {gist(topic, term)}"</span>
}
