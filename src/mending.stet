// Makes the small changes to one stay that rule 7 demands, and leaves the rest of it as it is. A
// refit may miss them, since it starts afresh and can lose elsewhere what it gains. The stay has to
// be off the chart.
import ./chart { Chart }
import ./costing { Lodging, tally_of }
import ./costs { Cost }
import ./dividing { Share, has_cabin }
import ./moves
import ./rooming
import ./season { Season }
import ./seating { Household }
import ./stays { Group }

// Afterward, no free cabin would house any more of the stay's guests on any leg.
pub fn house_more(season: Season, chart: Chart, stay: Size, lodging: Lodging) -> Lodging {
  var legs = copy lodging.legs
  for at in 0..legs.size {
    booked = season.household(stay, at)
    housed = dividing.headcount(legs[at]).total()
    if housed == booked.groups.sum(group => group.guests.total()) { continue }

    // A run on a revision's import will owe a bed to all who have one, and mustn't find more.
    groups = if season.mode is :first_run {
      copy booked.groups
    } else {
      stays.owed_beds_in(booked.groups, legs[at], keeps_standing: true)
    }

    home = Household { ..booked, groups }
    nearby = legs[max(at - 1, 0)..min(at + 2, legs.size)].flat_map(shares => copy shares)
    offers = home.groups.map(group => {
      free_cabins(season, chart, season.stays[stay].start + at, group, nearby)
    })

    rooms = rooming.enlarge(home, rooming.rooms_of(home, legs[at]), offers)
    shares = rooming.seat(home, rooms, legs[max(at - 1, 0)])
    if dividing.headcount(shares).total() > housed { legs[at] = shares }
  }

  Lodging(season, stay, legs)
}

// The cabins that a group's adults could take. Those that the stay uses `nearby` come first.
fn free_cabins(
  season: Season,
  chart: Chart,
  period: Size,
  group: Group,
  nearby: [Share],
) -> List<Size> {
  if group.is_lone_children() { return [] }
  free = season.cabins_for(group.category).filter(cabin => chart.is_free(season, period, cabin))
  free.sorted_by(cabin => {
    (not has_cabin(nearby, cabin), season.upgrade_steps(group.category, cabin) else 0)
  })
}

// The legs on which the stay has a cabin without a break.
data Spell { cabin: Size, first: Size, end: Size }

// Afterward, no move would be spared by giving the guests one cabin for the spells on both sides of
// it, whether that is the one that they leave, the one that they go to or an upgrade.
pub fn spare_moves(season: Season, chart: Chart, stay: Size, take lodging: Lodging) -> Lodging {
  // A previous import doesn't say which booking each child is from, so we've had to guess.
  is_guess = season.mode is not :first_run
    and lodging.cost.drift.differences == 0
    and season.stays[stay].legs.any(leg => leg.lone_children() > 0)
  var legs = lodging.into_legs()
  for at in 1..legs.size {
    while spare_a_move(season, chart, stay, edit legs, at, is_guess) {}
  }

  spared = Lodging(season, stay, legs)
  if season.mode is :first_run or spared.move_count() == 0 { return spared }
  in_one_cabin(season, chart, stay) else spared
}

// Puts the same guests in one free cabin throughout, which spares them any move between several.
// Without a previous import, a refit does that.
fn in_one_cabin(season: Season, chart: Chart, stay: Size) -> Lodging? {
  booked = season.stays[stay]
  (guests, strand) = (booked.legs[0].groups[0].guests, booked.legs[0].groups[0].strand)
  cabins = List.filled_by(season.lodge.cabins.size, cabin => Size(cabin)).filter(cabin => {
    season.lodge.cabins[cabin].beds.can_sleep(guests) and every at, leg in booked.legs {
      leg.groups is [group]
        and group.guests == guests
        and season.promised_cabins(stay, at)[0].is_empty()
        and season.suits(group, cabin)
        and chart.is_free(season, booked.start + at, cabin)
    }
  })

  ways = cabins.map(cabin => {
    shares: List<Share> = [Share { cabin, guests, strand }]
    Lodging(season, stay, List.filled(booked.legs.size, shares))
  })

  try ways.min_by(way => way.cost)
}

// Returns whether it did. A guess is only changed if the headcounts alone show the move.
fn spare_a_move(
  season: Season,
  chart: Chart,
  stay: Size,
  edit legs: List<List<Share>>,
  at: Size,
  is_guess: Bool,
) -> Bool {
  if legs[at - 1] == legs[at] { return false }
  for move in moves.between(legs[at - 1], legs[at], season.stays[stay].legs[at].turnovers) {
    first = (legs[..at].find_last_where(shares => not has_cabin(shares, move.from)) else -1) + 1
    end = at + (legs[at..].find_where(shares => not has_cabin(shares, move.to)) else legs.size - at)
    spells = [Spell { cabin: move.from, first, end: at }, Spell { cabin: move.to, first: at, end }]
    usable = List.filled_by(season.lodge.cabins.size, cabin => Size(cabin)).filter(cabin => {
      spells.all(spell => can_take(season, chart, stay, legs, spell, cabin))
    })

    if usable.is_empty() { continue }

    // Only the spells' legs can cost more or less, and the changes into and out of them.
    (start, stop) = (max(first - 1, 0), min(end + 1, legs.size))
    ways = usable.map(cabin => rehoused(legs[start..stop], start, spells, cabin))
    now = tally_of(season, stay, start, legs[start..stop]).cost
    is_sure = not is_guess or dividing.headcount_in(legs[at - 1], move.from) == move.guests
    better = ways.filter(way => {
      is_relief(season, tally_of(season, stay, start, way).cost, now)
        and (is_sure or count_leavers(way) < count_leavers(legs[start..stop]))
    })

    best = better.min_by(way => tally_of(season, stay, start, way).cost) else continue
    for index, shares in best { legs[start + index] = shares }
    return true
  }

  false
}

// An old move goes though that changes the party's rows, but a tidier fit isn't worth a change.
fn is_relief(season: Season, cost: Cost, before: Cost) -> Bool {
  if season.mode is :first_run { return cost < before }
  cost.upheaval < before.upheaval
}

// How many times a guest leaves a cabin, going by headcounts alone.
fn count_leavers(legs: [List<Share>]) -> Int {
  var count = 0
  for at in 1..legs.size {
    for shares in legs[at - 1].chunks_by(share => share.cabin) {
      had = dividing.headcount(shares)
      count += had.without(had.common(dividing.headcount_in(legs[at], shares[0].cabin))).total()
    }
  }

  count
}

// Whether a spell's guests could have this cabin for all of it.
fn can_take(
  season: Season,
  chart: Chart,
  stay: Size,
  legs: [List<Share>],
  spell: Spell,
  cabin: Size,
) -> Bool {
  if cabin == spell.cabin { return true }
  for at in spell.first..spell.end {
    if not chart.is_free(season, season.stays[stay].start + at, cabin) { return false }
    if has_cabin(legs[at], cabin) { return false }
    if season.promised_cabins(stay, at).any(promised => promised.has(spell.cabin)) { return false }
    inside = legs[at].filter(share => share.cabin == spell.cabin)
    if not season.lodge.cabins[cabin].beds.can_sleep(dividing.headcount(inside)) { return false }
    leg = season.stays[stay].legs[at]
    if not inside.all(share => season.suits(leg.group_of(share.strand), cabin)) { return false }
  }

  true
}

// `before` has the legs from `start` on.
fn rehoused(before: [List<Share>], start: Size, spells: [Spell], cabin: Size) -> List<List<Share>> {
  var legs = copy before
  for spell in spells {
    for edit shares in legs[spell.first - start..spell.end - start] {
      for edit share in shares {
        if share.cabin == spell.cabin { share.cabin = cabin }
      }

      shares.sort_by(share => share.cabin)
    }
  }

  legs
}
