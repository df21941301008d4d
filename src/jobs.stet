// Says which of a stay's rooms a refit is to change, and whom their children are to be with.
import ./dividing { Share, has_cabin }
import ./season { Season }
import ./troubles { Trouble }
import ./wards { Ward }

// There is a task for each of the stay's legs, but only those from `first` up to `end` are
// refitted.
pub data Job { tasks: List<Task>, first: Size, end: Size, reserved: Reserved? = none }

// To find beds for all who aren't `settled`, and for children with the adults that they are `due`
// to be with.
pub data Task { settled: List<Share>, due: List<Ward> }

// A cabin that only one of the stay's strands may take.
pub data Reserved { cabin: Size, strand: Size }

// Refits the rooms that `is_loose` picks by their adults' shares, and houses any who have no bed.
// Children go back to the adults that the previous import had them with.
pub fn for_rooms(
  season: Season,
  stay: Size,
  legs: [List<Share>],
  is_loose: fn(Share) -> Bool,
) -> Job {
  tasks = List.filled_by(legs.size, at => Task {
    settled: settled_of(legs[at], season.promised_cabins(stay, at), is_loose),
    due: copy season.household(stay, at).wards,
  })

  Job { tasks, first: 0, end: legs.size }
}

// Refits the rooms of the trouble's adults. It only covers the legs from their first to their last,
// since a party's stay may be far longer than any of its rooms.
pub fn for_trouble(season: Season, stay: Size, legs: [List<Share>], trouble: Trouble) -> Job {
  tasks = List.filled_by(legs.size, at => task_for(season, stay, at, legs[at], trouble))
  loose = List.filled_by(legs.size, at => Size(at)).filter(at => tasks[at].settled != legs[at])
  Job {
    tasks,
    first: loose.first() else 0,
    end: (loose.last() else -1) + 1,
    reserved: trouble.cabin.map(cabin => Reserved { cabin, strand: trouble.hosts[0] }),
  }
}

fn task_for(season: Season, stay: Size, at: Size, shares: [Share], trouble: Trouble) -> Task {
  home = season.household(stay, at)
  var settled = settled_of(shares, home.promised, room => trouble.hosts.has(room.strand))
  children = trouble.children else return Task { settled, due: copy home.wards }

  // Only these children change adults.
  var due = if settled == shares {
    copy home.wards
  } else {
    home.wards.filter(ward => ward.children == children)
      + wards.in_shares(shares).filter(ward => ward.children != children)
  }

  // If they are new they belong with nobody yet, so they go to the trouble's first adults.
  (leg, host) = (season.stays[stay].legs[at], trouble.hosts[0])
  if leg.groups.first_where(own => own.strand == children) is some(group)
      and season.new_children(stay).has(group.booking)
      and leg.find(host) is not none {
    settled.retain(share => share.strand != children)
    due.push(Ward { children, host, count: group.guests.children })
  }

  Task { settled, due }
}

// The shares that aren't in a loose room. A promised cabin keeps its adults all the same.
fn settled_of(shares: [Share], promised: [List<Size>], is_loose: fn(Share) -> Bool) -> List<Share> {
  loose = shares.filter(share => share.is_hosts() and is_loose(share))
  shares.filter(share => {
    not has_cabin(loose, share.cabin)
      or (share.is_hosts() and promised.any(own => own.has(share.cabin)))
  })
}
