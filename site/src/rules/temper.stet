// How well the realms take a dispute, and what that does to the bond between them.
import ./contract { Term }
import ./incident { Way }

pub const worst_blow = 11

pub table Temper | is_quarrel: Bool {
  // Plain words were kept with good grace.
  gracious       | false
  // Plain words were kept, but they hurt a realm where it cares.
  resentful      | true
  // There were two readings, and goodwill enough to meet between them.
  generous       | false
  // There were two readings, and one realm forced its own on the other.
  bitter         | true
}

// What bears on one dispute. `grudges` counts the earlier quarrels on its topic.
pub data Pressure { larkmoor_stake: Int, brume_stake: Int, force: Int, grudges: Int, bond: Int }

// Returns the temper, and the change that it makes to the bond.
pub fn Pressure.response(self, term: Term) -> (Temper, Int) {
  claim result.1 >= -worst_blow and result.0.is_quarrel == (result.1 < 0)
  claim if term == :even { not result.0.is_quarrel }

  match term {
    :even => (:gracious, 3)
    :larkmoor => @response_to_loss(@brume_stake)
    :brume => @response_to_loss(@larkmoor_stake)
    :vague => @response_to_doubt(0)
    :missing => @response_to_doubt(2)
  }
}

// A realm can live with having traded away what it cares little for.
fn Pressure.response_to_loss(self, stake: Int) -> (Temper, Int) {
  sting = stake + @force + @grudges
  if sting < 7 { (:gracious, 2) } else { (:resentful, -min(sting - 3, worst_blow)) }
}

// Doubt is harmless while the marriage is happy, so each quarrel makes the next one likelier.
fn Pressure.response_to_doubt(self, confusion: Int) -> (Temper, Int) {
  heat = (@larkmoor_stake + @brume_stake) / 2 + @force + 2 * @grudges + confusion
  goodwill = 3 + @bond / 20
  if heat <= goodwill { (:generous, 3) } else { (:bitter, -heat.clamp(1, worst_blow)) }
}

// The realm that cares more wins the first quarrel on a topic. After that, the last loser does.
pub fn Pressure.victor(self) -> Way {
  if (@larkmoor_stake > @brume_stake) == (@grudges % 2 == 0) { :larkmoor } else { :brume }
}
