// What plans are compared by.

// What a stay takes of the lodge. It's compared field by field.
pub data Outlay { upgrade_nights: Int, cabin_nights: Int }

pub Outlay is Ordered

// Costs are compared field by field, so no number of upgrades is as bad as one move, and no number
// of moves is as bad as one guest without a bed. Those marked * need a previous import, and those
// marked ** only count once the season has budgets.
pub data Cost {
  firm_nights: Int = 0,      // * the guest nights that are owed and not given
  standing_nights: Int = 0,  // *
  unplaced_nights: Int = 0,
  new_upsets: Int = 0,       // * those that the previous import doesn't have
  partings: Int = 0,         // * the nights that children are with other adults than they were
  changed_parties: Int = 0,  // * leaving out any whose rows change whatever the plan
  upsets: Int = 0,           // moves, and stays that are refused or interrupted
  moved_guests: Int = 0,
  overspent: Int = 0,   // ** stays that have more upgrades or cabins than their budgets
  new_strays: Int = 0,  // ** the `strays` of children who have no previous row
  swaps: Int = 0,       // * of cabins that would still do, and other changes to rows that would
  upgrade_nights: Int = 0,
  cabin_nights: Int = 0,
  strays: Int = 0,       // the nights that children aren't with the adults who have their contact
  differences: Int = 0,  // * from the rows that stand, night by night
  withdrawn: Int = 0,    // * the upgrade nights that a stay with new children gives up
}

pub Cost is Ordered

pub fn Cost.plus(self, other: Cost) -> Cost { @plus_times(other, 1) }

pub fn Cost.minus(self, other: Cost) -> Cost { @plus_times(other, -1) }

fn Cost.plus_times(self, other: Cost, factor: Int) -> Cost {
  Cost {
    firm_nights: @firm_nights + factor * other.firm_nights,
    standing_nights: @standing_nights + factor * other.standing_nights,
    unplaced_nights: @unplaced_nights + factor * other.unplaced_nights,
    new_upsets: @new_upsets + factor * other.new_upsets,
    partings: @partings + factor * other.partings,
    changed_parties: @changed_parties + factor * other.changed_parties,
    upsets: @upsets + factor * other.upsets,
    moved_guests: @moved_guests + factor * other.moved_guests,
    overspent: @overspent + factor * other.overspent,
    new_strays: @new_strays + factor * other.new_strays,
    swaps: @swaps + factor * other.swaps,
    upgrade_nights: @upgrade_nights + factor * other.upgrade_nights,
    cabin_nights: @cabin_nights + factor * other.cabin_nights,
    strays: @strays + factor * other.strays,
    differences: @differences + factor * other.differences,
    withdrawn: @withdrawn + factor * other.withdrawn,
  }
}

// Nothing is saved by taking back an upgrade, since guests have been told of it.
pub fn Cost.outlay(self) -> Outlay {
  Outlay { upgrade_nights: @upgrade_nights + @withdrawn, cabin_nights: @cabin_nights }
}
