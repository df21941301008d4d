// A stay is what the search fits into the chart in one go. It is usually one strand of bookings.
// But some of a party's strands can't be judged apart, and those make one tangled stay: where
// guests pass between them, as when two bookings run on as one, and where one's children need
// others' adults.
//
// A stay has a leg for each period of the calendar, and a leg has a group for each strand that is
// there. A share is some of a group's guests in one cabin. Children who were booked alone are a
// group too, and the group whose adults they sleep with is their host.
import graph { UnionFind }
import ./beds { Guests }
import ./calendar { Calendar, Periods }
import ./dividing { Share }
import ./lodge { Lodge }
import ./owing { Owed, Shortfall }
import ./strands { Strand }

// The guests of one of a stay's strands, in one period. The strand goes on until the period `end`.
pub data Group {
  strand: Size,
  booking: Size,
  guests: Guests,
  category: Size,
  end: Size,
  contact: Size? = none,
  owed: Owed = Owed {},
}

pub fn Group.has_adults(self) -> Bool { @guests.has_adults() }

// Whether these are children who were booked alone, and need another group's adults as their host.
pub fn Group.is_lone_children(self) -> Bool { not @has_adults() }

pub fn Group.is_kin(self, other: Group) -> Bool {
  @contact is not none and @contact == other.contact
}

// Those of its guests who have a bed. A previous import's shares may have more than are booked.
pub fn Group.housed_in(self, shares: [Share]) -> Guests {
  @guests.common(dividing.headcount_of(shares, @strand))
}

// How many of its guests have no bed.
pub fn Group.unplaced_in(self, shares: [Share]) -> Int {
  @guests.total() - dividing.headcount_of(shares, @strand).total()
}

// The groups as a run would see them if `shares` were their previous rows: firmly owed every bed
// that they have there. With `keeps_standing`, they keep their claim to other beds too.
pub fn owed_beds_in(groups: [Group], shares: [Share], keeps_standing: Bool = false) -> List<Group> {
  groups.map(group => {
    firm = group.housed_in(shares)
    standing = if keeps_standing { group.owed.standing } else { firm }
    Group { ..group, owed: Owed { firm, standing } }
  })
}

// `shares` may have other groups' guests too.
pub fn shortfall_of(groups: [Group], shares: [Share]) -> Shortfall {
  var total = Shortfall {}
  for group in groups {
    housed = dividing.headcount_of(shares, group.strand)
    total = total.plus(group.owed.shortfall(group.guests, housed))
  }

  total
}

// How many guests a strand loses and gains as a period begins.
pub data Turnover { strand: Size, leaving: Guests, joining: Guests }

// One period of a stay. It only has turnovers if guests may pass between its strands.
pub data Leg { groups: List<Group> = [], turnovers: List<Turnover> = [] }

// There is a leg for each period from `start` on.
pub data Stay { party: Size, start: Size, legs: List<Leg> }

pub fn Stay.periods(self) -> Periods { Periods { first: @start, end: @start + @legs.size } }

pub fn Stay.leg_in(self, period: Size) -> read Leg { @legs[period - @start] }

pub fn Stay.is_tangled(self) -> Bool { @legs.any(leg => leg.groups.size > 1) }

// The bookings of each strand that has several, in order.
pub fn Stay.joined_bookings(self) -> List<List<Size>> {
  var by_strand = Map<Size, Set<Size>>()
  for leg in @legs {
    for group in leg.groups {
      by_strand.get_or_insert(group.strand, Set()).add(group.booking)
    }
  }

  by_strand.values().filter(bookings => bookings.size > 1).map(bookings => bookings.keys())
}

pub fn Leg.find(self, strand: Size) -> Size? { @groups.find_where(group => group.strand == strand) }

pub fn Leg.group_of(self, strand: Size) -> read Group {
  @groups[@find(strand) else panic("only a leg's own strands are housed on it")]
}

// The positions of the groups with adults.
pub fn Leg.hosts(self) -> List<Size> {
  var found = List<Size>()
  for at, group in @groups {
    if group.has_adults() { found.push(at) }
  }

  found
}

// How many children were booked with no adult.
pub fn Leg.lone_children(self) -> Size {
  @groups.sum(group => if group.is_lone_children() { group.guests.children } else { 0 })
}

pub fn Leg.loses_guests(self, strand: Size) -> Bool {
  @turnovers.any(turnover => turnover.strand == strand and turnover.leaving.total() > 0)
}

pub fn Leg.gains_guests(self, strand: Size) -> Bool {
  @turnovers.any(turnover => turnover.strand == strand and turnover.joining.total() > 0)
}

// Returns the stays in order of arrival.
pub fn join(lodge: Lodge, calendar: Calendar) -> List<Stay> {
  var all = List<Stay>()
  for party, own in strands.by_party(lodge, calendar) {
    var tangles = UnionFind.new()
    for _, turnovers in handovers(own) {
      for turnover in turnovers { _ = tangles.union(turnovers[0].strand, turnover.strand) }
    }

    for at, children in own {
      if children.has_adults() { continue }
      for host, strand in own {
        if strand.has_adults() and strand.periods().overlaps(children.periods()) {
          _ = tangles.union(at, host)
        }
      }
    }

    for _, members in List.filled_by(own.size, at => Size(at)).group_by(at => tangles.find(at)) {
      all.push(stay_of(party, members.map(at => copy own[at])))
    }
  }

  all.sort_by(stay => stay.start)
  all
}

// The turnovers of each period in which one strand loses adults or children that another gains.
fn handovers(own: [Strand]) -> Map<Size, List<Turnover>> {
  var found = Map<Size, List<Turnover>>()
  for at, strand in own {
    for period in strand.start..=strand.periods().end {
      (before, after) = (strand.guests_in(period - 1), strand.guests_in(period))
      if before == after { continue }
      staying = before.common(after)
      found.get_or_insert(period, []).push(Turnover {
        strand: at,
        leaving: before.without(staying),
        joining: after.without(staying),
      })
    }
  }

  found.retain((_, turnovers) => {
    turnovers.any(one => turnovers.any(other => one.leaving.common(other.joining).total() > 0))
  })

  found
}

pub fn stay_of(party: Size, members: [Strand]) -> Stay {
  start = members.map(strand => strand.start).min() else panic("a stay has a strand")
  var legs = List<Leg>()
  for at, strand in members {
    legs.grow_to(max(legs.size, strand.periods().end - start), Leg {})
    for index, booked in strand.booked {
      legs[strand.start + index - start].groups.push(Group {
        strand: at,
        booking: booked.booking,
        guests: booked.guests,
        category: booked.category,
        end: strand.periods().end,
        contact: booked.contact,
      })
    }
  }

  for period, turnovers in handovers(members) { legs[period - start].turnovers = turnovers }
  Stay { party, start, legs }
}
