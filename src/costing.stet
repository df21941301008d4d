// Works out what it costs a stay's guests to sleep where they do.
import ./costs { Cost }
import ./dividing { Share, has_cabin }
import ./history { PastLeg }
import ./moves
import ./season { Season }
import ./stays { Group }
import ./wards

// Where a stay's guests sleep on each of its legs. `tally` is what `cost_from` makes of them all.
pub data Lodging {
  legs: List<List<Share>> = [],
  move_count: Int = 0,
  tally: Cost = Cost {},
  cost: Cost = Cost {},
}

pub fn Lodging.new(season: Season, stay: Size, take legs: List<List<Share>>) -> Lodging {
  (tally, move_count) = cost_from(season, stay, 0, legs)
  Lodging { legs, move_count, tally, cost: whole_cost(season, stay, tally, move_count) }
}

// Replaces some legs from the `first` on. Only they and their neighbors are costed again.
pub fn Lodging.splice(edit self, season: Season, stay: Size, first: Size, legs: [List<Share>]) {
  (start, end) = (max(first - 1, 0), min(first + legs.size + 1, @legs.size))
  (old_cost, old_moves) = cost_from(season, stay, start, @legs[start..end])
  for at, shares in legs { @legs[first + at] = shares }
  (new_cost, new_moves) = cost_from(season, stay, start, @legs[start..end])

  @tally = @tally.plus(new_cost).minus(old_cost)
  @move_count += new_moves - old_moves
  @cost = whole_cost(season, stay, @tally, @move_count)
}

// Adds what can only be said of a stay as a whole.
fn whole_cost(season: Season, stay: Size, tally: Cost, move_count: Int) -> Cost {
  var cost = tally
  if cost.unplaced_nights > 0 { cost.upsets += 1 }
  past = season.pasts.get(stay) else return cost
  cost.new_upsets += max(cost.upsets - move_count - past.interruptions, 0)
  if cost.differences > 0 and not past.must_change { cost.changed_parties = 1 }
  budget = season.budgets.get(stay) else return Cost { ..cost, new_strays: 0 }
  if cost.outlay() > budget { cost.overspent = 1 }
  cost
}

// The cost and the number of moves of some of a stay's legs, from the `first` on. This leaves out
// what a stay has only once, such as the upset of being refused at all.
pub fn cost_from(season: Season, stay: Size, first: Size, legs: [List<Share>]) -> (Cost, Int) {
  var cost = Cost {}, move_count = 0
  booked = season.stays[stay].legs[first..]
  for at, shares in legs {
    night_count = season.calendar.nights_in(season.stays[stay].start + first + at).count()
    for group in booked[at].groups {
      unplaced = group.unplaced_in(shares)
      cost.unplaced_nights += unplaced * night_count
      if at > 0 and booked[at - 1].find(group.strand) is some(index) {
        was_short = booked[at - 1].groups[index].unplaced_in(legs[at - 1]) > 0
        if was_short != (unplaced > 0) { cost.upsets += 1 }
      }
    }

    for share in shares {
      if not share.is_hosts() { continue }
      cost.cabin_nights += night_count

      // Only a promise leads to a lesser cabin, and that is no upgrade.
      category = booked[at].group_of(share.strand).category
      if season.upgrade_steps(category, share.cabin) is some(steps) {
        cost.upgrade_nights += steps * night_count
      }
    }

    if booked[at].lone_children() > 0 {
      now = wards.in_shares(shares)
      due = season.household(stay, first + at).wards
      cost.partings += wards.count_parted(booked[at], due, now) * night_count
      for ward in now {
        if wards.missed_kin(booked[at], ward) is none { continue }
        cost.strays += ward.count * night_count
        if season.new_children(stay).has(booked[at].group_of(ward.children).booking) {
          cost.new_strays += ward.count * night_count
        }
      }
    }

    if at > 0 and legs[at - 1] != shares {
      made = moves.between(legs[at - 1], shares, booked[at].turnovers)
      move_count += made.size
      cost.moved_guests += made.sum(move => move.guests.total())
      if season.pasts.get(stay) is some(past) {
        cost.new_upsets += made.count(
          move => not past.legs[first + at].moves.has((move.from, move.to))
        )
      }
    }
  }

  cost.upsets += move_count
  if stay < season.pasts.size {
    cost = cost.plus(cost_of_changing(season, stay, first, legs))
  }

  (cost, move_count)
}

// A swap counts once, however long it lasts.
fn cost_of_changing(season: Season, stay: Size, first: Size, legs: [List<Share>]) -> Cost {
  var cost = Cost {}, swapped = 0, altered = List<Share>()
  for at, shares in legs {
    night_count = season.calendar.nights_in(season.stays[stay].start + first + at).count()
    (groups, past) =
      (season.stays[stay].legs[first + at].groups[..], season.pasts[stay].legs[first + at])
    shortfall = stays.shortfall_of(groups, shares)
    cost.firm_nights += shortfall.firm * night_count
    cost.standing_nights += shortfall.standing * night_count

    (before, already) = (replace(edit swapped, 0), replace(edit altered, []))
    if shares == past.standing { continue }
    differences = shares.count(share => not past.standing.has(share))
      + past.standing.count(share => not shares.has(share))
    cost.differences += differences * night_count
    swapped = min(cabins_beyond(shares, past.standing), cabins_beyond(past.standing, shares))
    would_do = stays.shortfall_of(groups, past.kept).unplaced == 0
    altered = past.standing.filter(row => is_altered(groups, past, row, shares))
    cost.swaps += max(
      if would_do { swapped - before } else { 0 },
      altered.count(row => not already.has(row)),
    )
    if not season.new_children(stay).is_empty() {
      cost.withdrawn += steps_withdrawn(season, groups, past, shares) * night_count
    }
  }

  cost
}

// How far guests have come down from upgrades whose cabins their stay no longer uses.
fn steps_withdrawn(season: Season, groups: [Group], past: PastLeg, shares: [Share]) -> Int {
  past.standing.sum(row => {
    if not row.is_hosts() or has_cabin(shares, row.cabin) { return 0 }
    group = groups.first_where(own => own.strand == row.strand) else panic("it's theirs")
    had = season.upgrade_steps(group.category, row.cabin) else 0
    own = shares.filter(share => share.strand == row.strand)
    now = own.filter_map(share => season.upgrade_steps(group.category, share.cabin)).max() else 0
    max(had - now, 0)
  })
}

// Whether the cabin of a standing row now has other guests, though the row's booking has just as
// many as it had.
fn is_altered(groups: [Group], past: PastLeg, row: Share, shares: [Share]) -> Bool {
  row.is_hosts()
    and (shares.any(share => share.cabin == row.cabin and not past.standing.has(share))
      or past.standing.any(share => share.cabin == row.cabin and not shares.has(share)))
    and groups.any(group => {
      group.strand == row.strand and group.guests == dividing.headcount_of(past.had, row.strand)
    })
}

// How many of these shares' cabins the others don't have.
fn cabins_beyond(shares: [Share], others: [Share]) -> Size {
  shares.count(share => share.is_hosts() and not has_cabin(others, share.cabin))
}
