// What the envoy says. Her manner varies, but every hint in it comes from her hidden priorities.
import ./envoy { Hint, Reaction }
import ./game { Game }
import ./talks { Exchange, Talks }

const greeting = "Brume greets Larkmoor, and will shortly collide with it. My offer is marked with my seal. I may not tell you what my king cares about, but I am told that I have an honest face."

// Her answer to the latest proposal, or her greeting if there hasn't been one.
pub fn latest(talks: Talks) -> Text {
  exchange = talks.exchanges.last() else return greeting
  said = answer(exchange, talks.exchanges.size % 3)
  if talks.exchanges_left() == 0 { "{said} And now we have run out of sky." } else { said }
}

// Her greeting at an anniversary.
pub fn on_return(game: Game) -> Text {
  offer = if game.is_offer_torn_up() {
    "You tore up my offer, and I still find bits of it in my hat. Happily, I have brought a copy."
  } else if game.can_sign() {
    "My last offer still stands, which is more than I care to do for long."
  } else {
    "My offer is the contract that you already have."
  }

  said = "How the years fly! My king cares about just what he always did. {offer}"
  if game.talks().exchanges_left() == 0 {
    "{said} But our twelve exchanges are spent."
  } else {
    said
  }
}

fn answer(exchange: Exchange, turn: Int) -> Text {
  opening = remark(exchange.reaction, turn)
  hint = exchange.hint else return opening
  "{opening} {complaint(hint)} {suggestion(exchange)}"
}

table remark(reaction: Reaction, turn: Int) -> Str {
  :eager     | 0 => "Oh! Yes. That is, Brume consents, with a heavy heart. Do you have a pen?"
  :eager     | 1 => "Agreed, agreed. Let us sign before you read it again."
  :eager     | _ => "How very generous. I shall probably be made a duchess."
  :grudging  | 0 => "I can sign that. I shall have to lie down afterward."
  :grudging  | 1 => "Very well. You have wrung out of me nearly all that there is."
  :grudging  | _ => "Yes, just. My king will throw something, but it will be something soft."
  :tempted   | 0 => "My hand was halfway to the ink."
  :tempted   | 1 => "So very nearly."
  :tempted   | _ => "A feather less, and I could carry it home."
  :cool      | 0 => "I am afraid that we are still some way apart."
  :cool      | 1 => "No, I think not."
  :cool      | _ => "It is beautifully spelled, but no."
  :affronted | 0 => "I would sooner walk home."
  :affronted | 1 => "Is this a wedding or a siege?"
  :affronted | _ => "I shall assume that the wind got at your papers."
}

fn complaint(hint: Hint) -> Text {
  match hint {
    :pains_most(topic) => "What you ask on {topic.noun} pains me most."
    :must_not_be_vague(topic) => "Vague words on {topic.noun} are as bad to me as giving in."
  }
}

fn suggestion(exchange: Exchange) -> Text {
  if exchange.overruled() is some(topic) {
    return "I cannot afford both of your marked articles, so I have had to amend {topic.noun}."
  }

  changed = exchange.offer.differences(exchange.proposal)
  match changed.first_where(topic => exchange.offer.term(topic) == :vague) {
    some(topic) => "Need we be so very precise about {topic.noun}?"
    none => "Let me amend it for you."
  }
}
