// Finds which of a stay's rooms might do better if they were refitted together.
import ./beds { Guests }
import ./dividing { Share, has_cabin }
import ./moves
import ./season { Season }
import ./stays { Leg }
import ./wards { Ward }

// Strands of adults that might do better if they were refitted together, for the sake of the first.
// If it names a strand of children, only those are to change adults. If it names a cabin, only the
// first may have that.
pub data Trouble { hosts: List<Size>, children: Size? = none, cabin: Size? = none }

// Returns the troubles in the order in which to try them. That is leg by leg, then all their adults
// at once, and last those that seldom help.
pub fn find(season: Season, stay: Size, legs: [List<Share>]) -> List<Trouble> {
  var found = Set<Trouble>(), long_shots = List<Trouble>()
  for at, leg in season.stays[stay].legs {
    (shares, now) = (legs[at][..], wards.in_shares(legs[at]))
    for ward in now {
      if season.new_children(stay).has(leg.group_of(ward.children).booking) {
        found.extend(reunions(season, leg, shares, ward))
        long_shots.append(spare_beds(season, leg, shares, ward))
      }

      found.extend(wrong_hosts(leg, season.household(stay, at).wards, now, ward))
    }

    if at > 0 { found.extend(moves_of_children(leg, legs[at - 1], shares)) }
    if season.past_of(stay) is some(past) {
      found.extend(changed_rooms(past.legs[at].standing, shares))
    }
  }

  all = Set.of(found.keys().flat_map(trouble => trouble.hosts))
  if all.size > 2 { found.add(Trouble { hosts: all.keys() }) }
  found.extend(long_shots)
  found.keys()
}

// Ways to put new children with their contact, from the least change up.
fn reunions(season: Season, leg: Leg, shares: [Share], ward: Ward) -> List<Trouble> {
  if season.mode is not :reuniting(_, _) or wards.missed_kin(leg, ward) is none { return [] }
  (children, rooms) = (leg.group_of(ward.children), shares.filter(share => share.is_hosts()))

  // Their adults may need another room's cabin. The fewest guests are the easiest to put elsewhere.
  emptiest_first = rooms.sorted_by(room => dividing.headcount_in(shares, room.cabin).total())
  var found = List<Trouble>()
  for kin in rooms.filter(room => leg.group_of(room.strand).is_kin(children)) {
    found.push(Trouble { hosts: [kin.strand], children: ward.children })
    found.push(Trouble { hosts: [kin.strand, ward.host], children: ward.children })
    for room in emptiest_first {
      if not season.suits(leg.group_of(kin.strand), room.cabin) { continue }
      if not has_beds(season, room.cabin, shares, kin, ward) { continue }
      hosts: List<Size> = [kin.strand, ward.host, room.strand]
      found.push(Trouble { hosts, children: ward.children, cabin: room.cabin })
    }
  }

  found
}

// Others who have a bed for new children, if being with their contact may be what takes an upgrade
// or a second cabin.
fn spare_beds(season: Season, leg: Leg, shares: [Share], ward: Ward) -> List<Trouble> {
  (host, rooms) = (leg.group_of(ward.host), shares.filter(share => share.is_hosts()))
  is_plain = rooms.filter(room => room.strand == ward.host) is [only]
    and season.upgrade_steps(host.category, only.cabin) == 0
  if is_plain or not leg.group_of(ward.children).is_kin(host) { return [] }
  rooms
    .filter(room => room.strand != ward.host and has_beds(season, room.cabin, shares, room, ward))
    .map(room => Trouble { hosts: [room.strand, ward.host], children: ward.children })
}

// Whether the cabin would sleep all who are in this room, and the ward's children too.
fn has_beds(season: Season, cabin: Size, shares: [Share], room: Share, ward: Ward) -> Bool {
  guests = dividing.headcount_in(shares, room.cabin).plus(Guests { children: ward.count })
  season.lodge.cabins[cabin].beds.can_sleep(guests)
}

// Children who should rather be with other adults may go to them alone, or along with any others.
fn wrong_hosts(leg: Leg, due: [Ward], now: [Ward], ward: Ward) -> List<Trouble> {
  rightful_hosts(leg, due, now, ward).flat_map(host => [
    Trouble { hosts: [host, ward.host], children: ward.children },
    Trouble { hosts: [host, ward.host] },
  ])
}

// Those with whom a ward's children are `due` to be, or else those who have their contact.
fn rightful_hosts(leg: Leg, due: [Ward], now: [Ward], ward: Ward) -> List<Size> {
  own = due.filter(other => other.children == ward.children)
  if own.is_empty() { return [wards.missed_kin(leg, ward)].filter_map(kin => kin) }
  missed = own.filter(other => wards.count_of(now, other.children, other.host) < other.count)
  missed.map(other => other.host).filter(host => host != ward.host)
}

// The adults between whose cabins children move by themselves as the leg begins.
fn moves_of_children(leg: Leg, before: [Share], shares: [Share]) -> List<Trouble> {
  if before == shares { return [] }
  moves.between(before, shares, leg.turnovers)
    .filter(move => not move.guests.has_adults())
    .map(move => Trouble {
      hosts: [wards.host_in(before, move.from), wards.host_in(shares, move.to)],
    })
}

// Each room that isn't as the previous import had it, alone and then with those who had its cabin.
fn changed_rooms(standing: [Share], shares: [Share]) -> List<Trouble> {
  var found = List<Trouble>()
  for share in shares {
    if standing.has(share) { continue }
    host = wards.host_in(shares, share.cabin)
    found.push(Trouble { hosts: [host] })
    if has_cabin(standing, share.cabin) {
      found.push(Trouble { hosts: [host, wards.host_in(standing, share.cabin)] })
    }
  }

  found
}
