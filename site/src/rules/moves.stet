// Everything that a player can do to the saved game.
import ./almanac { Age }
import ./betrothal { Number }
import ./contract { Contract, Topic }
import ./game { Game, no_game }

pub type Move =
  | begin(Number)
  | redraft(Contract)
  | mark(Topic, is_firm: Bool)
  | propose
  | sign
  | elope
  | turn_page
  | turn_back
  | send_for_envoy
  | let_stand
  | skip_to_album
  | skip_anniversaries
  | negotiate_again
  | leave

// These moves throw something away, so the page has to ask first.
pub spec fn needs_a_yes(move: Move) -> Bool {
  move is :elope | :skip_anniversaries | :negotiate_again | :leave
}

// Tabs share the saved game, so it may have moved on from `seen`, which is what the player was
// looking at when they chose the move. Returns false if it has.
pub fn make(edit saved: Game, seen: Game, move: Move) -> Bool {
  spec was = old saved

  // Nothing that was made in another tab is lost or acted on unseen.
  claim if was.number != seen.number or was.proposals != seen.proposals or was.draft != seen.draft {
    not result
  }

  claim if was.marks != seen.marks { not result }
  claim if was.is_bargaining() != seen.is_bargaining() or was.settlements != seen.settlements {
    not result
  }

  claim result or identical(saved, was)
  claim if was == seen { result }

  // Signing makes a version, even one that leaves everything out. It's the offer that the player
  // read, and it's for the age that they were bargaining over. No other move makes one.
  spec has_signed = move == :sign and result and seen.can_sign()
  claim if has_signed { saved.stage == :married and not saved.is_bargaining() }
  claim every age: Age {
    if saved.signed_in(age) returns deed {
      if has_signed and age == was.settlements.size {
        deed == seen.talks().offer and deed != was.versions().latest()
      } else {
        deed is none or deed == was.signed_in(age)
      }
    }
  }

  // Marking or releasing spends no exchange, and changes no answer and nothing that's signed.
  claim if move is :mark(_, _) {
    saved.talks() == was.talks() and saved.versions() == was.versions()
  }

  // No other move changes a mark, unless it starts new talks or leaves, and then none is left.
  claim if move is not :mark(_, _) and saved.marks != was.marks {
    move is :begin(_) | :send_for_envoy | :negotiate_again | :leave
      and every topic: Topic { not saved.marks.has(topic) }
  }

  // Without a yes, no move drops a betrothal or a proposal, tears up an offer or undoes a wedding.
  claim if not needs_a_yes(move) and was.stage != :title {
    saved.number == was.number
      and Int(saved.stage) >= Int(was.stage)
      and (saved.proposals == was.proposals or saved.proposals == was.proposals + [seen.proposal()])
      and (was.stage != :talks or saved.settlements.all(settled => settled.is_signed))
  }

  // Nor does one settle an anniversary that the player wasn't looking at, or leave one behind.
  claim if not needs_a_yes(move) and was.stage == :married {
    (saved.settlements == was.settlements or (move is :let_stand | :sign and seen.is_waiting()))
      and (saved.stage != :album or not was.has_anniversary_left())
  }

  // While a marriage is kept, nothing is signed, changed or torn up for an age that's settled.
  claim if saved.stage is :married | :album {
    every age: Age {
      age >= was.settlements.size or saved.signed_in(age) == was.signed_in(age)
    }
  }

  if has_moved_on(saved, seen) { return false }
  match move {
    :begin(number) => if saved.stage == :title { saved = Game(number) }
    :redraft(package) => saved.redraft(package)
    :mark(topic, is_firm) => saved.mark(topic, is_firm)
    :propose => saved.propose()
    :sign if saved.is_envoy_back => saved.settle_anniversary(is_signed: true)
    :sign => saved.wed(is_signed: true)
    :elope => saved.wed(is_signed: false)
    :turn_page => saved.turn_page()
    :turn_back => saved.turn_back()
    :send_for_envoy => if seen.is_waiting() { saved.send_for_envoy() }
    :let_stand => if seen.is_waiting() { saved.settle_anniversary(is_signed: false) }
    :skip_to_album => saved.skip_to_album()
    :skip_anniversaries => saved.skip_anniversaries()
    :negotiate_again => if saved.stage == :album { saved = Game(saved.number) }
    :leave => saved = no_game
  }

  true
}

// Reading on doesn't count, since Play turns the pages even while a question is open.
fn has_moved_on(saved: Game, seen: Game) -> Bool {
  are_both_wed = saved.stage is :married | :album and seen.stage is :married | :album
  saved.number != seen.number
    or saved.draft != seen.draft
    or saved.marks != seen.marks
    or saved.proposals != seen.proposals
    or saved.settlements != seen.settlements
    or saved.is_envoy_back != seen.is_envoy_back
    or (saved.stage != seen.stage and not are_both_wed)
}
