// Works out whose children a previous row has. It gives only their number, though they may be from
// several bookings if some were booked alone.
import ./beds { Guests }
import ./dividing { Share }
import ./stays { Stay }
import ./tenancies { Tenancy }

// Returns where the tenancies have the stay's guests on each of its legs.
pub fn legs_of(stay: Stay, own: [Tenancy]) -> List<List<Share>> {
  var legs = List.filled(stay.legs.size, List<Share>())
  for tenancy in own {
    shares = shares_of(tenancy, first_guess(stay, legs, tenancy))
    for period in tenancy.periods.first..tenancy.periods.end {
      legs[period - stay.start].extend(shares)
    }
  }

  for edit shares in legs { shares.sort_by(share => (share.cabin, share.strand)) }
  legs
}

// How many children each of the tenancy's strands has in it. One for children alone is only named
// if it has some there, and the rest go by which has most to spare.
fn first_guess(stay: Stay, legs: [List<Share>], tenancy: Tenancy) -> List<Size> {
  at = tenancy.periods.first - stay.start
  spare = tenancy.strands.map(strand => {
    stay.legs[at].group_of(strand).guests.children
      - dividing.headcount_of(legs[at], strand).children
  })

  var counts = List.filled(spare.size, Size(0))
  for _ in 0..tenancy.guests.children {
    next = List.filled_by(spare.size, index => index).max_by(index => {
      (index > 0 and counts[index] == 0, spare[index] - counts[index])
    }) else panic("a tenancy has a strand")

    counts[next] += 1
  }

  counts
}

fn shares_of(tenancy: Tenancy, children: [Size]) -> List<Share> {
  shares = List.filled_by(children.size, at => Share {
    cabin: tenancy.cabin,
    guests: Guests {
      adults: if at == 0 { tenancy.guests.adults } else { 0 },
      children: children[at],
    },
    strand: tenancy.strands[at],
  })

  shares.filter(share => share.guests.total() > 0)
}
