// Settles, before any search, which cabins are closed and which are held for a promise. Nothing
// later can change this, which is why a promise is never traded for a better fit.
import ./calendar { Calendar }
import ./clues { Clues }
import ./lodge { Lodge }
import ./rooming
import ./seating { Household }
import ./stays { Group, Leg }

pub type Status = open | closed | held(promise: Size)

pub type Availability {
  cabin_count: Size,
  statuses: List<Status>,
  promises: List<List<Size>>,  // by booking
  calendar: Calendar,
  known: Clues,
}

pub fn Availability.new(lodge: Lodge, calendar: Calendar) -> Availability {
  cabin_count = lodge.cabins.size
  var statuses = List.filled(calendar.period_count() * cabin_count, Status.open)
  for closure in lodge.closures {
    periods = calendar.periods_of(closure.nights)
    for period in periods.first..periods.end {
      statuses[period * cabin_count + closure.cabin] = :closed
    }
  }

  var promises = List.filled(lodge.bookings.size, List<Size>())
  for at, promise in lodge.promises {
    promises[promise.booking].push(at)
    periods = calendar.periods_of(lodge.bookings[promise.booking].nights)
    for period in periods.first..periods.end {
      edit status = statuses[period * cabin_count + promise.cabin]
      if status is :open { status = :held(at) }
    }
  }

  Availability { cabin_count, statuses, promises, calendar, known: Clues(lodge) }
}

pub fn Availability.status(self, period: Size, cabin: Size) -> Status {
  @statuses[period * @cabin_count + cabin]
}

// Returns the promised cabins that each of the leg's groups can fill. One that there is no adult
// for, or that would part children from their last adult, stays held and empty.
pub fn Availability.promised_to(self, lodge: Lodge, leg: Leg, period: Size) -> List<List<Size>> {
  var wishes = List<(Size, Size)>()
  for at, group in leg.groups {
    for promise in @promises[group.booking] { wishes.push((at, promise)) }
  }

  // Adults fill their own cabins before they're lent to children who were booked alone.
  wishes.sort_by(((at, promise)) => (leg.groups[at].is_lone_children(), promise))
  var promised = leg.groups.map(_ => List<Size>())
  for (at, promise) in wishes {
    cabin = lodge.promises[promise].cabin
    is_first = @status(period, cabin) == :held(promise)
    if leg.groups[at].has_adults() {
      if is_first { _ = fill(lodge, leg, edit promised, cabin, [at]) }
    } else if promised.any(cabins => cabins.has(cabin)) {
      _ = fill(lodge, leg, edit promised, cabin, [at])
    } else if is_first {
      for host in @hosts_for(lodge, leg, leg.groups[at], cabin, period) {
        if fill(lodge, leg, edit promised, cabin, [at, host]) { break }
      }
    }
  }

  promised
}

// Adults are asked to join children in their promised cabin from the least of these up. The answer
// binds the search, and a night has to house as many as it would alone. So unlike the other ways
// that wards.stet lists, this one can't look at dates or at last night.
data HostOrder {
  has_no_promise: Bool,  // of this cabin too
  was_not_there: Bool,   // with the children in this cabin, in the previous import
  was_not_with: Bool,    // the children, in any cabin
  rank: Int,             // the lower their category, the less they lose by it
  is_not_kin: Bool,      // or would be divided among cabins, though others would fit whole
  booking: Size,
}

HostOrder is Ordered

// The groups with adults, in the order in which to ask them to join these children.
fn Availability.hosts_for(
  self,
  lodge: Lodge,
  leg: Leg,
  children: Group,
  cabin: Size,
  period: Size,
) -> List<Size> {
  night = @calendar.nights_in(period).first
  theirs = @known.cabins_on(children.booking, night)
  (hosts, layout) = (leg.hosts(), lodge.cabins[cabin].beds)
  whole = hosts.filter(at => layout.can_sleep(leg.groups[at].guests.plus(children.guests)))
  hosts.sorted_by(at => {
    host = leg.groups[at]
    had = @known.cabins_on(host.booking, night)
    HostOrder {
      has_no_promise: @promises[host.booking].all(own => lodge.promises[own].cabin != cabin),
      was_not_there: not (had.has(cabin) and theirs.has(cabin)),
      was_not_with: not had.any(own => theirs.has(own)),
      rank: lodge.categories[host.category].rank,
      is_not_kin: not (host.is_kin(children) and (whole.is_empty() or whole.has(at))),
      booking: host.booking,
    }
  })
}

// Adds the cabin to these groups' lists, and returns true, if they can fill it.
fn fill(
  lodge: Lodge,
  leg: Leg,
  edit promised: List<List<Size>>,
  cabin: Size,
  groups: [Size],
) -> Bool {
  for at in groups { promised[at].push(cabin) }
  home = Household { lodge, groups: leg.groups, promised }
  if home.seat(rooming.promised_rooms(home)) is not none { return true }
  for at in groups { _ = promised[at].pop() }
  false
}
