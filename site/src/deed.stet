import ./rules/contract { Contract, Topic }
import ./rules/wording { clause }

// A whole contract, written out in full.
pub view Deed(terms: Contract) {
  <Clauses terms={terms} topics={Topic.all} if_missing="(Left out.)"/>
}

pub view Codicil(terms: Contract, changed: [Topic]) {
  <Clauses terms={terms} topics={changed} if_missing="(Struck out.)"/>
}

view Clauses(terms: Contract, topics: [Topic], if_missing: Str) {
  <dl class="deed">
    for topic in topics {
      <div class="term-{terms.term(topic).name}">
        <dt>
          "{topic.numeral}. {topic.title}"
          if terms.term(topic) == :vague { " (vague)" }
        </dt>
        <dd>{clause(terms, topic) else if_missing}</dd>
      </div>
    }
  </dl>
}
