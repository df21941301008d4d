// Works out what it costs a stay's guests to sleep where they do.
import ./costs { Cost, Reunion }
import ./dividing { Share, has_cabin }
import ./history { PastLeg }
import ./moves
import ./season { Season }
import ./stays { Group, Leg }
import ./wards

// Where a stay's guests sleep on each of its legs.
pub type Lodging { pub readonly legs: List<List<Share>>, pub readonly cost: Cost, tally: Tally }

// What adds up leg by leg. Its cost leaves out what a stay has only once, such as the upset of
// being refused at all. The counts beside it aren't costs in themselves.
pub data Tally { cost: Cost = Cost {}, move_count: Int = 0, new_strays: Int = 0 }

pub fn Lodging.new(season: Season, stay: Size, take legs: List<List<Share>>) -> Lodging {
  tally = tally_of(season, stay, 0, legs)
  Lodging { legs, cost: whole_cost(season, stay, tally), tally }
}

// For a stay that isn't on the chart.
pub fn Lodging.empty() -> Lodging { Lodging { legs: [], cost: Cost {}, tally: Tally {} } }

pub fn Lodging.into_legs(take self) -> List<List<Share>> { take @legs }

pub fn Lodging.move_count(self) -> Int { @tally.move_count }

// The nights that children who have no previous row aren't with the adults who have their contact.
pub fn Lodging.new_strays(self) -> Int { @tally.new_strays }

// Replaces some legs from the `first` on. Only they and their neighbors are costed again.
pub fn Lodging.splice(edit self, season: Season, stay: Size, first: Size, legs: [List<Share>]) {
  (start, end) = (max(first - 1, 0), min(first + legs.size + 1, @legs.size))
  before = tally_of(season, stay, start, @legs[start..end])
  for at, shares in legs { @legs[first + at] = shares }
  after = tally_of(season, stay, start, @legs[start..end])

  @tally.cost = @tally.cost.plus(after.cost).minus(before.cost)
  @tally.move_count += after.move_count - before.move_count
  @tally.new_strays += after.new_strays - before.new_strays
  @cost = whole_cost(season, stay, @tally)
}

// Adds what can only be said of a stay as a whole.
fn whole_cost(season: Season, stay: Size, tally: Tally) -> Cost {
  var cost = tally.cost
  if cost.shortfall.unplaced > 0 { cost.upheaval.upsets += 1 }
  past = season.past_of(stay) else return cost
  interruptions = cost.upheaval.upsets - tally.move_count
  cost.disruption.new_upsets += max(interruptions - past.interruptions, 0)
  if cost.drift.differences > 0 and not past.must_change { cost.disruption.changed_parties = 1 }
  if season.mode is :reuniting(_, budgets) {
    overspent = if cost.spending() > budgets[stay] { 1 } else { 0 }
    cost.reunion = Reunion { overspent, new_strays: tally.new_strays }
  }

  cost
}

// Adds up some of a stay's legs, from the `first` on.
pub fn tally_of(season: Season, stay: Size, first: Size, legs: [List<Share>]) -> Tally {
  var tally = Tally {}
  booked = season.stays[stay].legs[first..]
  for at, shares in legs {
    night_count = season.calendar.nights_in(season.stays[stay].start + first + at).count()
    tally.add_beds(season, booked[at], shares, night_count)
    if booked[at].lone_children() > 0 {
      tally.add_lone_children(season, stay, first + at, shares, night_count)
    }

    if at == 0 { continue }
    tally.add_interruptions(booked[at - 1], legs[at - 1], booked[at], shares)
    if legs[at - 1] != shares {
      tally.add_moves(season, stay, first + at, legs[at - 1], shares)
    }
  }

  add_changes(edit tally.cost, season, stay, first, legs)
  tally
}

fn Tally.add_beds(edit self, season: Season, leg: Leg, shares: [Share], night_count: Int) {
  for group in leg.groups {
    @cost.shortfall.unplaced += group.unplaced_in(shares) * night_count
  }

  for share in shares {
    if not share.is_hosts() { continue }
    @cost.outlay.cabin_nights += night_count

    // Only a promise leads to a lesser cabin, and that is no upgrade.
    if season.upgrade_steps(leg.group_of(share.strand).category, share.cabin) is some(steps) {
      @cost.outlay.upgrade_nights += steps * night_count
    }
  }
}

fn Tally.add_lone_children(
  edit self,
  season: Season,
  stay: Size,
  at: Size,
  shares: [Share],
  night_count: Int,
) {
  (leg, now) = (season.stays[stay].legs[at], wards.in_shares(shares))
  due = season.household(stay, at).wards
  @cost.disruption.partings += wards.count_parted(leg, due, now) * night_count
  for ward in now {
    if wards.missed_kin(leg, ward) is none { continue }
    @cost.strays += ward.count * night_count
    if season.new_children(stay).has(leg.group_of(ward.children).booking) {
      @new_strays += ward.count * night_count
    }
  }
}

// A group is upset each time that it goes from having all its beds to lacking some, or back.
fn Tally.add_interruptions(edit self, earlier: Leg, before: [Share], leg: Leg, shares: [Share]) {
  if @cost.shortfall.unplaced == 0 { return }  // Nobody has lacked a bed on any leg so far.
  for group in leg.groups {
    index = earlier.find(group.strand) else continue
    was_short = earlier.groups[index].unplaced_in(before) > 0
    if was_short != (group.unplaced_in(shares) > 0) { @cost.upheaval.upsets += 1 }
  }
}

fn Tally.add_moves(
  edit self,
  season: Season,
  stay: Size,
  at: Size,
  before: [Share],
  shares: [Share],
) {
  made = moves.between(before, shares, season.stays[stay].legs[at].turnovers)
  @move_count += made.size
  @cost.upheaval.upsets += made.size
  @cost.upheaval.moved_guests += made.sum(move => move.guests.total())
  past = season.past_of(stay) else return
  @cost.disruption.new_upsets += made.count(
    move => not past.legs[at].moves.has((move.from, move.to))
  )
}

// Compares the legs with any previous import. A swap counts once, however long it lasts.
fn add_changes(edit cost: Cost, season: Season, stay: Size, first: Size, legs: [List<Share>]) {
  recalled = season.past_of(stay) else return
  var swapped = 0, altered = List<Share>()
  for at, shares in legs {
    night_count = season.calendar.nights_in(season.stays[stay].start + first + at).count()
    (groups, past) = (season.stays[stay].legs[first + at].groups[..], recalled.legs[first + at])
    shortfall = stays.shortfall_of(groups, shares)
    cost.shortfall.firm += shortfall.firm * night_count
    cost.shortfall.standing += shortfall.standing * night_count

    (before, already) = (replace(edit swapped, 0), replace(edit altered, []))
    if shares == past.standing { continue }
    differences = shares.count(share => not past.standing.has(share))
      + past.standing.count(share => not shares.has(share))
    cost.drift.differences += differences * night_count
    swapped = min(cabins_beyond(shares, past.standing), cabins_beyond(past.standing, shares))
    would_do = stays.shortfall_of(groups, past.kept).unplaced == 0
    altered = past.standing.filter(row => is_altered(groups, past, row, shares))
    cost.swaps += max(
      if would_do { swapped - before } else { 0 },
      altered.count(row => not already.has(row)),
    )
    if not season.new_children(stay).is_empty() {
      cost.drift.withdrawn += steps_withdrawn(season, groups, past, shares) * night_count
    }
  }
}

// How far guests have come down from upgrades whose cabins their stay no longer uses.
fn steps_withdrawn(season: Season, groups: [Group], past: PastLeg, shares: [Share]) -> Int {
  past.standing.sum(row => {
    if not row.is_hosts() or has_cabin(shares, row.cabin) { return 0 }
    group = groups.first_where(own => own.strand == row.strand) else panic("it's theirs")
    had = season.upgrade_steps(group.category, row.cabin) else 0
    own = shares.filter(share => share.strand == row.strand)
    now = own.filter_map(share => season.upgrade_steps(group.category, share.cabin)).max() else 0
    max(had - now, 0)
  })
}

// Whether the cabin of a standing row now has other guests, though the row's booking has just as
// many as it had.
fn is_altered(groups: [Group], past: PastLeg, row: Share, shares: [Share]) -> Bool {
  row.is_hosts()
    and (shares.any(share => share.cabin == row.cabin and not past.standing.has(share))
      or past.standing.any(share => share.cabin == row.cabin and not shares.has(share)))
    and groups.any(group => {
      group.strand == row.strand and group.guests == dividing.headcount_of(past.had, row.strand)
    })
}

// How many of these shares' cabins the others don't have.
fn cabins_beyond(shares: [Share], others: [Share]) -> Size {
  shares.count(share => share.is_hosts() and not has_cabin(others, share.cabin))
}
