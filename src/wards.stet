// Whom children who were booked alone belong with, and how many of them are with other adults.
//
// A host is chosen for them at four stages, each by its own order, since each knows different
// things:
// - `availability.HostOrder` before the search, for a cabin that the children were promised;
// - `draft.Hosting` for the rough plan that a first run starts from;
// - `fitting.Likelihood` before a refit picks cabins, so that they are large enough for the family;
// - `seating.BedOrder` once the cabins are picked, a child at a time. This has the last word.
import ./dividing { Share }
import ./stays { Leg }

// So many of one strand's children are to be with another's adults.
pub data Ward { children: Size, host: Size, count: Size }

// The strand whose adults are in the cabin.
pub fn host_in(shares: [Share], cabin: Size) -> Size {
  shares.first_where(share => share.cabin == cabin and share.is_hosts())?.strand
    else panic("a cabin in use has an adult")
}

// Who is with whom on a leg.
pub fn in_shares(shares: [Share]) -> List<Ward> {
  var found = List<Ward>()
  for share in shares {
    if share.is_hosts() { continue }
    host = host_in(shares, share.cabin)
    if edit found.first_where(ward => ward.children == share.strand and ward.host == host)
        is some(ward) {
      ward.count += share.guests.children
    } else {
      found.push(Ward { children: share.strand, host, count: share.guests.children })
    }
  }

  found
}

pub fn count_of(wards: [Ward], children: Size, host: Size) -> Size {
  wards.first_where(ward => ward.children == children and ward.host == host)?.count else 0
}

// The wards of a leg, given where the previous import `had` its guests. Children who were with one
// booking belong with it even if there are now more of them, or they now have other nights.
pub fn recall(leg: Leg, had: [Share], share_row: fn(Size, Size) -> Bool) -> List<Ward> {
  all = in_shares(had)
  leg.groups.flat_map(group => {
    own = all.filter(ward => ward.children == group.strand)
    if group.has_adults() or own.size > 1 { return own }
    host = own.first()?.host
      else leg.groups.first_where(
        other => other.has_adults() and share_row(other.booking, group.booking)
      )?.strand
      else return []
    [Ward { children: group.strand, host, count: group.guests.children }]
  })
}

// How many children have left the adults that they are `due` to be with, for others.
pub fn count_parted(leg: Leg, due: [Ward], now: [Ward]) -> Int {
  leg.groups.sum(group => min(excess(due, now, group.strand), excess(now, due, group.strand)))
}

fn excess(wards: [Ward], others: [Ward], children: Size) -> Int {
  wards.sum(ward => {
    if ward.children != children { return 0 }
    max(ward.count - count_of(others, children, ward.host), 0)
  })
}

// The adults who have the same contact as these children, unless the children are with some.
pub fn missed_kin(leg: Leg, ward: Ward) -> Size? {
  children = leg.group_of(ward.children)
  if children.contact is none or children.is_kin(leg.group_of(ward.host)) { return none }
  leg.groups.first_where(group => group.has_adults() and children.is_kin(group))?.strand
}
