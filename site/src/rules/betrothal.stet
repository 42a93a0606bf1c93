// A betrothal's number decides what the Queen and the envoy want, so a game can be played again or
// passed to a friend.
import random { Rng }
import ./almanac { Age, all_ages }
import ./contract { Contract, Topic, plain_terms }
import ./envoy { Envoy }
import ./queen { Queen, best_plain_bargain, favor, is_plain }
import ./stakes { Stakes, Weight }
import ./versions { Versions }

pub const max_number = 9999

pub type Number = Int where 1 <= it <= max_number, "Choose a number from 1 to 9999."

pub type Betrothal {
  pub readonly queen: Queen,
  pub readonly envoy: Envoy,
  pub readonly best_bargain: Contract,
}
  // Every game can be won.
  claim @queen.mood(@best_bargain) == :delighted
  claim is_unbeaten(@best_bargain, @queen, @envoy)
  // She can afford any one article, so a lone mark always holds.
  claim @envoy.allowance >= 24

// The envoy would sign this plain bargain, and no other such bargain wins more favor.
spec fn is_unbeaten(bargain: Contract, queen: Queen, envoy: Envoy) -> Bool {
  is_plain(bargain) and envoy.accepts(bargain) and every other: Contract {
    if is_plain(other) and envoy.accepts(other) {
      favor(queen.stakes, other) <= favor(queen.stakes, bargain)
    }
  }
}

pub fn Betrothal.new(number: Number) -> Betrothal {
  var rng = random.new(number)
  envoy = random_envoy(edit rng)
  stakes = stakes_unlike(envoy.stakes, edit rng)
  best_bargain = best_plain_bargain(stakes, envoy)
  Betrothal { queen: Queen { stakes, hope: favor(stakes, best_bargain) }, envoy, best_bargain }
}

pub fn Betrothal.is_best_plain_bargain(self, bargain: Contract) -> Bool {
  claim result == is_unbeaten(bargain, @queen, @envoy)

  Topic.all.all(topic => plain_terms.has(bargain.term(topic)))
    and @envoy.accepts(bargain)
    and favor(@queen.stakes, bargain) == favor(@queen.stakes, @best_bargain)
}

pub fn Betrothal.is_best_throughout(self, versions: Versions) -> Bool {
  claim result == every age: Age { @is_best_plain_bargain(versions.terms(age)) }

  all_ages.all(age => @is_best_plain_bargain(versions.terms(age)))
}

// Halving everything costs any envoy 42, so the player has to find a real trade.
fn random_envoy(edit rng: Rng) -> Envoy {
  stakes = random_stakes(edit rng)
  sticking_point = stakes.dearest_first()[rng.below(4)]
  Envoy { stakes, sticking_point, allowance: u8(32 + rng.below(7)) }
}

fn random_stakes(edit rng: Rng) -> Stakes {
  var weights: [Weight; 6] = [1, 2, 3, 4, 5, 6]
  rng.shuffle(edit weights)
  Stakes { weights }
}

// Realms that want just the same things have nothing to trade, so this draws until they differ.
fn stakes_unlike(other: Stakes, edit rng: Rng) -> Stakes {
  loop {
    stakes = random_stakes(edit rng)
    if stakes.distance(other) >= 10 { return stakes }
  }
}
