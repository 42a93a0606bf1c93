// The page between two ages, on which the player may bargain again.
import ../play
import ../rules/almanac { Age, opening_year }
import ./ledger { Ledger }

pub view Anniversary(age: Age) {
  <article class="anniversary">
    <header>
      <p class="eyebrow">"Year {opening_year(age)}"</p>
      <h2 class="page-title">{title(age)}</h2>
    </header>
    <p>
      {festivities(age)}
      if play.versions.before(age) is none {
        " There is still no contract."
      } else {
        " The contract is fetched from its drawer."
      }
    </p>
    if play.is_waiting { <Choice/> } else { <p class="decision">{decision(age)}</p> }
    <Ledger
      episodes={play.life.episodes_before(age)}
      terms={play.versions.in_force(age)}
      earlier={play.versions.before(age)}
    />
  </article>
}

table title(age: Age) -> Str {
  1    => "The Lace Anniversary"
  else => "A Late Silver Anniversary"
}

table festivities(age: Age) -> Str {
  1    => "Thirteen years is lace, which is mostly holes and holds together anyway. The clerks read out the ledger over the cake."
  else => "The silver anniversary is held a year late, owing to the seating plan. It now takes two clerks to carry the ledger."
}

fn decision(age: Age) -> Text {
  if play.versions.signed[age] is none { return "You let things stand." }
  if play.versions.is_first_contract(age) {
    return "You signed a first contract, {opening_year(age)} years late. A drawer is found for it."
  }

  changed = play.versions.amended_in(age).size
  "You signed a codicil, which changed {changed.with_noun("article", "articles")}."
}

// The focus starts on neither button, so an Enter that was meant to turn a page decides nothing.
view Choice() {
  <div class="choice" role="group" aria-label="Your choice" tabindex="-1" autofocus>
    <button class="primary" on.click={play.make(:send_for_envoy)}>"Send for the envoy"</button>
    <button on.click={let_stand()}>"Let things stand"</button>
    <small>{prospects()}</small>
  </div>
}

fn prospects() -> Text {
  left = play.talks.exchanges_left()
  if left > 0 { return "{left.with_noun("exchange", "exchanges")} left" }
  if play.game.is_offer_in_force() {
    "No exchanges are left, and her offer is already in force."
  } else {
    "No exchanges are left, but her offer can still be signed."
  }
}

fn let_stand() {
  play.make(:let_stand)

  // If the move was stale, some other screen may be showing.
  if play.stage == :married and not play.is_waiting { Window.focus("turn") }
}
