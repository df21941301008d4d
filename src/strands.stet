// Joins a party's back-to-back bookings into strands, so that its guests can keep their cabins.
// Bookings that run side by side were sold as separate rooms, and remain separate strands.
import ./beds { Guests }
import ./calendar { Calendar, Periods }
import ./clues { Clues }
import ./lodge { Booking, Lodge }

// A strand's guests in one period.
pub data Group { booking: Size, guests: Guests, category: Size }

// There is a group for each period from `start` on. Either all of them have adults, or none has.
pub data Strand { start: Size, groups: List<Group> }

pub fn Strand.periods(self) -> Periods { Periods { first: @start, end: @start + @groups.size } }

pub fn Strand.has_adults(self) -> Bool { @groups[0].guests.adults > 0 }

pub fn Strand.guests_in(self, period: Int) -> Guests {
  @groups.get(period - @start)?.guests else Guests {}
}

pub fn by_party(lodge: Lodge, calendar: Calendar) -> Map<Size, List<Strand>> {
  by_arrival = List
    .filled_by(lodge.bookings.size, at => Size(at))
    .sorted_by(at => lodge.bookings[at].nights.first)
  known = Clues(lodge)
  var all = Map<Size, List<Strand>>()
  for party, bookings in by_arrival.group_by(at => lodge.bookings[at].party) {
    all[party] = join(lodge, known, calendar, bookings)
  }

  all
}

// The bookings are one party's, in order of arrival.
fn join(lodge: Lodge, known: Clues, calendar: Calendar, bookings: [Size]) -> List<Strand> {
  led = chains(lodge, known, bookings.filter(at => lodge.bookings[at].guests.adults > 0))
  alone = chains(lodge, known, bookings.filter(at => lodge.bookings[at].guests.adults == 0))
  (led + alone).map(chain => strand_for(lodge, calendar, chain))
}

// Links one party's bookings, which are in order of arrival, into lists that run back to back.
fn chains(lodge: Lodge, known: Clues, bookings: [Size]) -> List<List<Size>> {
  var linked = List<List<Size>>()
  for arrivals in bookings.chunks_by(at => lodge.bookings[at].nights.first) {
    day = lodge.bookings[arrivals[0]].nights.first
    var pairs = List<(Size, Size)>(), unlinked = Set.of(arrivals)
    for at, chain in linked {
      if lodge.bookings[last_of(chain)].nights.end == day {
        for booking in arrivals { pairs.push((at, booking)) }
      }
    }

    pairs.sort_by(((at, booking)) => differences(lodge, known, last_of(linked[at]), booking))
    for (at, booking) in pairs {
      if unlinked.has(booking) and lodge.bookings[last_of(linked[at])].nights.end == day {
        linked[at].push(booking)
        _ = unlinked.swap_remove(booking)
      }
    }

    for booking in arrivals {
      if unlinked.has(booking) { linked.push([booking]) }
    }
  }

  linked
}

fn last_of(chain: [Size]) -> Size { chain[chain.size - 1] }

// When several of a party's bookings end as several begin, those that differ least are taken to be
// the same people.
fn differences(
  lodge: Lodge,
  known: Clues,
  ending: Size,
  starting: Size,
) -> (Bool, Bool, Bool, Bool) {
  cabins = lodge.promises.filter(promise => promise.booking == ending).map(promise => promise.cabin)
  same_cabin =
    lodge.promises.any(promise => promise.booking == starting and cabins.has(promise.cabin))
  (one, other) = (lodge.bookings[ending], lodge.bookings[starting])
  (
    not same_cabin,
    not known.share_contact(ending, starting),
    one.guests != other.guests,
    one.category != other.category,
  )
}

fn strand_for(lodge: Lodge, calendar: Calendar, chain: [Size]) -> Strand {
  first = lodge.bookings[chain[0]]
  var strand = Strand { start: calendar.periods_of(first.nights).first, groups: [] }
  for booking in chain {
    periods = calendar.periods_of(lodge.bookings[booking].nights)
    strand.groups.grow_by(periods.end - periods.first, group_for(lodge, booking))
  }

  strand
}

fn group_for(lodge: Lodge, booking: Size) -> Group {
  Group {
    booking,
    guests: lodge.bookings[booking].guests,
    category: lodge.bookings[booking].category,
  }
}
