// What the previous import means for each stay: the beds that it is owed, the moves that it has
// been told of, and how it could be housed with the least change.
import ./beds { Guests }
import ./clues { Clues }
import ./dividing { Share }
import ./lodge { Labels, PreviousRow }
import ./moves
import ./owing { Owed }
import ./plan { Placement, bookings_of }
import ./rooming
import ./rows
import ./season { Season }
import ./seating { Household }
import ./splitting
import ./stays { Group, Leg, Stay }
import ./tenancies { Tenancy }
import ./wards { Ward }

pub data PastLeg {
  had: List<Share>,  // the rows whose guests are still booked, whether or not they stand
  standing: List<Share>,  // the rows that stand, which together may have more than are booked
  kept: List<Share>,  // as near to those as today's rules allow, in no cabin that another stay has
  owed: List<Owed>,  // by group
  moves: List<(Size, Size)>,  // from and to, as the leg begins
  wards: List<Ward>,
}

pub data Past {
  legs: List<PastLeg>,
  interruptions: Int,         // counted as a Cost's upsets are
  must_change: Bool = false,  // whether its party's rows will differ, whatever the plan
  new_children: List<Size>,   // the bookings for children alone that have no row at all
}

pub fn recall(season: Season, previous: [PreviousRow]) -> List<Past> {
  (own, known) = (tenancies.by_stay(season, previous), Clues(season.lodge))
  var pasts = List.filled_by(own.size, stay => past_of(season, known, stay, own[stay]))

  var had = List.filled(season.lodge.parties.size, List<PreviousRow>()), kept = copy had
  for row in previous {
    if row.party is some(party) { had[party].push(row) }
  }

  for at, past in pasts {
    for row in rows.placements(season, at, past.legs.map(leg => leg.kept)) {
      kept[row.party].push(PreviousRow {
        cabin: row.cabin,
        party: row.party,
        nights: row.nights,
        guests: row.guests,
        bookings: bookings_of(row.parts),
      })
    }
  }

  is_kept = List.filled_by(had.size, party => are_alike(season, had[party], kept[party]))
  for at, stay in season.stays { pasts[at].must_change = not is_kept[stay.party] }
  pasts
}

// Whether these are the same rows, however they are written or ordered.
pub fn are_alike(season: Season, one: [PreviousRow], other: [PreviousRow]) -> Bool {
  Set.of(one.map(row => plain(season, row))) == Set.of(other.map(row => plain(season, row)))
}

fn plain(season: Season, row: PreviousRow) -> PreviousRow {
  bookings = row.bookings.filter(at => season.lodge.bookings[at].nights.overlaps(row.nights))
  PreviousRow { ..row, bookings: bookings.sorted(), labels: Labels {} }
}

fn past_of(season: Season, known: Clues, at: Size, own: [Tenancy]) -> Past {
  stay = season.stays[at]
  had = splitting.legs_of(stay, own)
  var fallen = List.filled(had.size, List<Size>())  // the cabins whose rows don't stand, by leg
  for tenancy in own {
    if tenancy.stands { continue }
    for period in tenancy.periods.first..tenancy.periods.end {
      fallen[period - stay.start].push(tenancy.cabin)
    }
  }

  legs = List.filled_by(had.size, index => {
    leg = stay.legs[index]
    standing = had[index].filter(share => not fallen[index].has(share.cabin))
    together = wards.recall(leg, had[index], (one, other) => known.share_row(one, other))
    kept = keep(season, at, index, standing, together)
    owed = leg.groups.map(group => {
      due = group.housed_in(standing)
      Owed { firm: due.common(group.housed_in(kept)), standing: due }
    })

    before = had[max(index - 1, 0)][..]
    made = if before == had[index] { [] } else { moves.between(before, had[index], leg.turnovers) }
    PastLeg {
      had: had[index],
      standing,
      kept,
      owed,
      moves: made.map(move => (move.from, move.to)),
      wards: together,
    }
  })

  lone = Set.of(stay.legs.flat_map(leg => {
    leg.groups.filter(group => group.is_lone_children()).map(group => group.booking)
  }))

  Past {
    legs,
    interruptions: count_interruptions(stay, had),
    new_children: lone.keys().filter(booking => not known.has_row(booking)),
  }
}

fn count_interruptions(stay: Stay, had: [List<Share>]) -> Int {
  var count = 0, is_ever_short = false
  for at, leg in stay.legs {
    for group in leg.groups {
      is_short = group.housed_in(had[at]) != group.guests
      if is_short { is_ever_short = true }
      if at > 0 and stay.legs[at - 1].find(group.strand) is some(index) {
        earlier = stay.legs[at - 1].groups[index]
        if is_short != (earlier.housed_in(had[at - 1]) != earlier.guests) { count += 1 }
      }
    }
  }

  if is_ever_short { count + 1 } else { count }
}

// Seats a leg's guests in their promised cabins and those whose rows stand.
fn keep(
  season: Season,
  stay: Size,
  index: Size,
  standing: [Share],
  together: [Ward],
) -> List<Share> {
  (home, leg) = (season.household(stay, index), season.stays[stay].legs[index])
  period = season.stays[stay].start + index
  rooms = rooming.rooms_of(home, standing)
  usable = rooms.filter(room => {
    home.promised[room.host].has(room.cabin)
      or (season.availability.status(period, room.cabin) is :open
        and not fits_as_promised(home, leg, room.host))
  })

  if usable == rooms and keeps_the_rules(home, standing) { return copy standing }

  groups = stays.owed_beds_in(leg.groups, standing)
  owed_home = Household { ..home, groups, wards: together }
  largest_first = usable.sorted_by(room => -season.lodge.cabins[room.cabin].beds.places)
  rooming.seat_in_wanted(owed_home, largest_first, standing)
}

// Such a group takes no other cabin. But it may be divided to house children who were booked alone.
fn fits_as_promised(home: Household, leg: Leg, at: Size) -> Bool {
  (guests, promised) = (leg.groups[at].guests, home.promised[at][..])
  if promised.is_empty() and leg.lone_children() == 0 { return false }
  if leg.lone_children() > 0 {
    return rooming.houses_all(home, rooming.promised_rooms(home))
  }

  dividing.housed_in(home.lodge.cabins, guests, promised) == guests
}

// Whether the guests are all booked, are in their promised cabins, and leave no child alone.
fn keeps_the_rules(home: Household, shares: [Share]) -> Bool {
  adults = home.groups.sum(group => group.guests.adults)
  has_minder = adults == 0 or dividing.headcount(shares).adults < adults
  every at, group in home.groups {
    housed = dividing.headcount_of(shares, group.strand)
    is_minded = if group.has_adults() { housed.adults < group.guests.adults } else { has_minder }

    housed == housed.common(group.guests)
      and (housed.children == group.guests.children or is_minded)
      and home.promised[at].all(cabin => {
        shares.any(share => share.cabin == cabin and share.strand == group.strand)
      })
  }
}
