// Turns a stay's legs on the chart into the plan's rows. A row runs for as long as it is about the
// same guests.
import ./beds { Guests }
import ./chart { Chart }
import ./dividing { Share }
import ./nights { Nights }
import ./plan { Part, Placement, Unplaced }
import ./season { Season }
import ./shortages
import ./stays { Group, Leg }

// `members` are the row's guests on its latest leg, as the part of each group that is in it.
data Run<Key> { key: Key, nights: Nights, members: List<Group>, parts: List<Part> = [] }

fn Run.guests(self) -> Guests {
  Guests {
    adults: @members.sum(member => member.guests.adults),
    children: @members.sum(member => member.guests.children),
  }
}

// Lengthens a row that ends as these nights begin, or else starts one.
fn add<Key: Plain + Equal>(edit runs: List<Run<Key>>, key: Key, nights: Nights, members: [Group]) {
  at = runs.find_last_where(
    run => run.key == key and run.nights.end == nights.first and are_alike(run.members, members)
  ) else runs.size
  if at == runs.size { runs.push(Run { key, nights, members: copy members }) }
  runs[at].nights.end = nights.end
  for member in members {
    if edit runs[at].parts.first_where(part => part.booking == member.booking) is some(part) {
      part.nights.end = nights.end
    } else {
      runs[at].parts.push(Part { booking: member.booking, nights, guests: member.guests })
    }
  }
}

fn are_alike(one: [Group], other: [Group]) -> Bool {
  one.map(member => (member.strand, member.guests))
    == other.map(member => (member.strand, member.guests))
}

pub fn placements(season: Season, at: Size, legs: [List<Share>]) -> List<Placement> {
  stay = season.stays[at]
  var runs = List<Run<Size>>()
  for index, leg in stay.legs {
    for shares in legs[index].chunks_by(share => share.cabin) {
      members = shares.map(share => Group { ..leg.group_of(share.strand), guests: share.guests })
      add(edit runs, shares[0].cabin, season.calendar.nights_in(stay.start + index), members)
    }
  }

  runs.map(run => Placement {
    party: stay.party,
    cabin: run.key,
    nights: run.nights,
    guests: run.guests(),
    parts: run.parts,
  })
}

pub fn unplaced(season: Season, chart: Chart, at: Size) -> List<Unplaced> {
  stay = season.stays[at]
  var runs = List<Run<plan.Shortage>>()
  for index, leg in stay.legs {
    for members in left_over(leg, chart.lodgings[at].legs[index]) {
      reason = shortages.reason(season, chart, at, index, members)
      add(edit runs, reason, season.calendar.nights_in(stay.start + index), members)
    }
  }

  runs.map(run => Unplaced {
    party: stay.party,
    nights: run.nights,
    guests: run.guests(),
    reason: run.key,
    parts: run.parts,
  })
}

// The members of each of a leg's rows. Children who were booked alone go with the first adults.
fn left_over(leg: Leg, shares: [Share]) -> List<List<Group>> {
  var found = List<List<Group>>()
  for group in leg.groups.sorted_by(group => group.is_lone_children()) {
    rest = Group {
      ..group,
      guests: group.guests.without(dividing.headcount_of(shares, group.strand)),
    }

    if rest.guests.total() == 0 { continue }
    if not rest.has_adults() and found.first() is some([first, ..]) and first.has_adults() {
      found[0].push(rest)
    } else {
      found.push([rest])
    }
  }

  found
}
