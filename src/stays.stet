// Joins a party's back-to-back bookings into stays, so that its guests can keep their cabins.
// Bookings that run side by side were sold as separate rooms, and remain separate stays.
import ./beds { Guests }
import ./calendar { Calendar, Periods }
import ./lodge { Booking, Lodge }

// One period of a stay. Its first booking is the adults', and any others are for children alone.
pub data Leg { guests: Guests, category: Size, bookings: List<Size> }

// There is a leg for each period from `start` on.
pub data Stay { party: Size, start: Size, legs: List<Leg> }

pub fn Stay.periods(self) -> Periods { Periods { first: @start, end: @start + @legs.size } }

// Returns the stays in order of arrival.
pub fn join(lodge: Lodge, calendar: Calendar) -> List<Stay> {
  var all = List<Stay>()
  by_arrival = List
    .filled_by(lodge.bookings.size, at => Size(at))
    .sorted_by(at => lodge.bookings[at].nights.first)
  for _, bookings in by_arrival.group_by(at => lodge.bookings[at].party) {
    var own = List<Stay>()
    for chain in chains(lodge, bookings.filter(at => lodge.bookings[at].guests.adults > 0)) {
      own.push(stay_for(lodge, calendar, chain))
    }

    for booking in bookings.filter(at => lodge.bookings[at].guests.adults == 0) {
      add_children(edit own, lodge, calendar, booking)
    }

    all.append(own)
  }

  all.sort_by(stay => stay.start)
  all
}

// Links one party's bookings, which are in order of arrival, into lists that run back to back.
fn chains(lodge: Lodge, bookings: [Size]) -> List<List<Size>> {
  var linked = List<List<Size>>()
  for arrivals in bookings.chunks_by(at => lodge.bookings[at].nights.first) {
    day = lodge.bookings[arrivals[0]].nights.first
    var pairs = List<(Size, Size)>(), unlinked = Set.of(arrivals)
    for at, chain in linked {
      if lodge.bookings[last_of(chain)].nights.end == day {
        for booking in arrivals { pairs.push((at, booking)) }
      }
    }

    pairs.sort_by(((at, booking)) => differences(lodge, last_of(linked[at]), booking))
    for (at, booking) in pairs {
      if unlinked.has(booking) and lodge.bookings[last_of(linked[at])].nights.end == day {
        linked[at].push(booking)
        _ = unlinked.swap_remove(booking)
      }
    }

    for booking in arrivals {
      if unlinked.has(booking) { linked.push([booking]) }
    }
  }

  linked
}

fn last_of(chain: [Size]) -> Size { chain[chain.size - 1] }

// When several of a party's bookings end as several begin, those that differ least are taken to be
// the same people.
fn differences(lodge: Lodge, ending: Size, starting: Size) -> (Bool, Bool, Bool, Bool) {
  cabins = lodge.promises.filter(promise => promise.booking == ending).map(promise => promise.cabin)
  same_cabin =
    lodge.promises.any(promise => promise.booking == starting and cabins.has(promise.cabin))
  (one, other) = (lodge.bookings[ending], lodge.bookings[starting])
  (
    not same_cabin,
    one.contact != other.contact,
    one.guests != other.guests,
    one.category != other.category,
  )
}

fn stay_for(lodge: Lodge, calendar: Calendar, chain: [Size]) -> Stay {
  first = lodge.bookings[chain[0]]
  var stay = Stay { party: first.party, start: calendar.periods_of(first.nights).first, legs: [] }
  for booking in chain {
    periods = calendar.periods_of(lodge.bookings[booking].nights)
    stay.legs.grow_by(periods.end - periods.first, leg_for(lodge, booking))
  }

  stay
}

fn leg_for(lodge: Lodge, at: Size) -> Leg {
  Leg { guests: lodge.bookings[at].guests, category: lodge.bookings[at].category, bookings: [at] }
}

// Children who were booked a room of their own join one of their party's stays, so that its adults
// can be shared out. On nights when there is none, they make a stay that can't be placed.
fn add_children(edit own: List<Stay>, lodge: Lodge, calendar: Calendar, at: Size) {
  booking = lodge.bookings[at]
  periods = calendar.periods_of(booking.nights)
  var period = periods.first
  while period < periods.end {
    rest = Periods { first: period, end: periods.end }
    if own.find_max_by(stay => hosting(stay, rest)) is some(host)
        and hosting(own[host], rest).0 > 0 {
      edit stay = own[host]
      while period < min(periods.end, stay.periods().end) {
        stay.legs[period - stay.start].add_children(lodge, at)
        period += 1
      }
    } else {
      leg = leg_for(lodge, at)
      if edit own.last() is some(alone) and alone.legs[0] == leg and alone.periods().end == period {
        alone.legs.push(leg)
      } else {
        own.push(Stay { party: booking.party, start: period, legs: [leg] })
      }

      period += 1
    }
  }
}

// How well a stay suits children who need adults for these periods: for how many of them, from the
// first on, it has adults, and then how far those outnumber its children.
fn hosting(stay: Stay, wanted: Periods) -> (Int, Int) {
  leg = stay.legs.get(wanted.first - stay.start) else return (0, 0)
  if leg.guests.adults == 0 { return (0, 0) }
  (min(wanted.end, stay.periods().end) - wanted.first, leg.guests.adults - leg.guests.children)
}

// The leg takes the higher of the two categories, so that nobody gets less than they booked.
fn Leg.add_children(edit self, lodge: Lodge, at: Size) {
  booking = lodge.bookings[at]
  @guests.children += booking.guests.children
  @bookings.push(at)
  if lodge.categories[booking.category].rank > lodge.categories[@category].rank {
    @category = booking.category
  }
}
