import ./rules/contract { Contract, Topic }
import ./rules/wording { clause }

// A whole contract, written out in full.
pub view Deed(terms: Contract) {
  <dl class="deed">
    for topic in Topic.all {
      <div class="term-{terms.term(topic).name}">
        <dt>
          "{topic.numeral}. {topic.title}"
          if terms.term(topic) == :vague { " (vague)" }
        </dt>
        <dd>{clause(terms, topic) else "(Left out.)"}</dd>
      </div>
    }
  </dl>
}
