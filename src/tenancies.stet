// Matches the previous import's rows with today's bookings, and judges where they stand.
import ./beds { Guests }
import ./calendar { Periods }
import ./lodge { PreviousRow }
import ./season { Season }
import ./suiting

// The periods in which a previous row has the same guests, as far as they are still booked. The
// first of `strands` has the adults, and any others are for children alone. A cabin that is no
// longer listed gets a number after those that are.
pub data Tenancy {
  cabin: Size,
  periods: Periods,
  guests: Guests,
  strands: List<Size>,
  stands: Bool,
}

// Whom a row has in one period. The first booking has the adults.
data Company { bookings: List<Size>, guests: Guests, stands: Bool }

// Returns each stay's tenancies, in order of their first periods.
pub fn by_stay(season: Season, previous: [PreviousRow]) -> List<List<Tenancy>> {
  var homes = List.filled(season.lodge.bookings.size, (Size(0), Size(0)))  // a stay and a strand
  for at, stay in season.stays {
    for leg in stay.legs {
      for group in leg.groups { homes[group.booking] = (at, group.strand) }
    }
  }

  var found = List.filled(season.stays.size, List<Tenancy>())
  for at, row in previous {
    cabin = row.cabin else (season.lodge.cabins.size + at)
    periods = season.calendar.periods_of(row.nights)
    for period in periods.first..periods.end {
      company = company_of(season, row, period) else continue
      edit own = found[homes[company.bookings[0]].0]
      strands = company.bookings.map(booking => homes[booking].1)
      next = Tenancy {
        cabin,
        periods: Periods { first: period, end: period + 1 },
        guests: company.guests,
        strands: strands[..1] + strands[1..].sorted(),
        stands: company.stands,
      }

      if period > periods.first and edit own.last() is some(last) and last.goes_on_as(next) {
        last.periods.end += 1
      } else {
        own.push(next)
      }
    }
  }

  for edit own in found {
    own.sort_by(tenancy => (tenancy.periods.first, tenancy.cabin))
  }

  found
}

fn Tenancy.goes_on_as(self, next: Tenancy) -> Bool {
  @periods.end == next.periods.first and self == Tenancy { ..next, periods: @periods }
}

// Returns none if the row has no adult who is booked. It can only be one booking's cabin.
fn company_of(season: Season, row: PreviousRow, period: Size) -> Company? {
  (booked, night) = (season.lodge.bookings[..], season.calendar.nights_in(period).first)
  here = row.bookings.filter(at => booked[at].nights.has(night)).sorted()
  choices = here.filter_map(host => {
    if min(booked[host].guests.adults, row.guests.adults) == 0 { return none }
    lone =
      here.filter(at => booked[at].is_lone_children() and booked[at].party == booked[host].party)
    bookings: List<Size> = [host] + lone
    children = bookings.sum(at => booked[at].guests.children)
    guests = row.guests.common(Guests { adults: booked[host].guests.adults, children })
    stands = row.cabin is some(cabin) and may_sleep(season, period, cabin, bookings, guests)
    Company { bookings, guests, stands }
  })

  try choices.max_by(company => (company.stands, company.guests.total()))
}

fn may_sleep(season: Season, period: Size, cabin: Size, bookings: [Size], guests: Guests) -> Bool {
  if not season.lodge.cabins[cabin].beds.can_sleep(guests) { return false }
  match season.availability.status(period, cabin) {
    :closed => false
    :held(promise) => bookings.has(season.lodge.promises[promise].booking)
    :open => bookings.all(at => {
      booking = season.lodge.bookings[at]
      suiting.suits(season.lodge, booking.category, booking.guests, cabin)
    })
  }
}
