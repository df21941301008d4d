// What plans are compared by. Each record here is compared field by field, so no number of upgrades
// is as bad as one move, and no number of moves is as bad as one guest without a bed.
import ./owing { Shortfall }

pub data Cost {
  shortfall: Shortfall = Shortfall {},  // in guest nights
  disruption: Disruption = Disruption {},
  upheaval: Upheaval = Upheaval {},
  reunion: Reunion = Reunion {},
  swaps: Int = 0,  // changes of cabin or of guests in previous rows that would still do
  outlay: Outlay = Outlay {},
  strays: Int = 0,  // the nights that children aren't with the adults who have their contact
  drift: Drift = Drift {},
}

// What guests and staff would mind about a change from the previous import. A first run has none.
pub data Disruption {
  new_upsets: Int = 0,       // those that the previous import doesn't have
  partings: Int = 0,         // the nights that children are with other adults than they were
  changed_parties: Int = 0,  // leaving out any whose rows change whatever the plan
}

// An upset is a move, or a stay's being refused or interrupted.
pub data Upheaval { upsets: Int = 0, moved_guests: Int = 0 }

// Only the search that puts new children with their contact has any of this. See reuniting.stet.
pub data Reunion {
  overspent: Int = 0,   // the stays that spend more than their budgets
  new_strays: Int = 0,  // the `strays` of children who have no previous row
}

// What a stay takes of the lodge.
pub data Outlay { upgrade_nights: Int = 0, cabin_nights: Int = 0 }

// Any other distance from the previous import, which only settles a tie. A first run has none.
pub data Drift {
  differences: Int = 0,  // from the rows that stand, night by night
  withdrawn: Int = 0,    // the upgrade nights that a stay with new children gives up
}

pub Cost is Ordered
pub Disruption is Ordered
pub Upheaval is Ordered
pub Reunion is Ordered
pub Outlay is Ordered
pub Drift is Ordered

// The outlay that counts against a budget. Nothing is saved by taking back an upgrade, since guests
// have been told of it.
pub fn Cost.spending(self) -> Outlay {
  Outlay { ..@outlay, upgrade_nights: @outlay.upgrade_nights + @drift.withdrawn }
}

pub fn Cost.plus(self, other: Cost) -> Cost { @plus_times(other, 1) }

pub fn Cost.minus(self, other: Cost) -> Cost { @plus_times(other, -1) }

fn Cost.plus_times(self, other: Cost, factor: Int) -> Cost {
  var sum = self
  sum.shortfall.firm += factor * other.shortfall.firm
  sum.shortfall.standing += factor * other.shortfall.standing
  sum.shortfall.unplaced += factor * other.shortfall.unplaced
  sum.disruption.new_upsets += factor * other.disruption.new_upsets
  sum.disruption.partings += factor * other.disruption.partings
  sum.disruption.changed_parties += factor * other.disruption.changed_parties
  sum.upheaval.upsets += factor * other.upheaval.upsets
  sum.upheaval.moved_guests += factor * other.upheaval.moved_guests
  sum.reunion.overspent += factor * other.reunion.overspent
  sum.reunion.new_strays += factor * other.reunion.new_strays
  sum.swaps += factor * other.swaps
  sum.outlay.upgrade_nights += factor * other.outlay.upgrade_nights
  sum.outlay.cabin_nights += factor * other.outlay.cabin_nights
  sum.strays += factor * other.strays
  sum.drift.differences += factor * other.drift.differences
  sum.drift.withdrawn += factor * other.drift.withdrawn
  sum
}
