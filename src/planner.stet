// Makes the plan: runs the search, turns its chart into rows, and has them audited.
import ./audit
import ./changes
import ./chart { Chart }
import ./dividing
import ./lodge { Lodge }
import ./plan { BrokenPromise, Obstacle, Placement, Plan, Shortage, Unplaced }
import ./rules
import ./search
import ./season { Season }

pub fn make_plan(lodge: Lodge) -> Plan {
  claim rules.is_safe(lodge, result)

  proposed = propose(lodge)
  if not audit.passes(lodge, proposed) { panic("the search made a plan that breaks a rule") }
  proposed
}

fn propose(lodge: Lodge) -> Plan {
  season = Season(lodge)
  chart = search.arrange(season)
  var proposed = Plan { changes: changes.list(season, chart) }
  for stay in 0..season.stays.size {
    proposed.placements.append(placements_of(season, chart, stay))
    proposed.unplaced.append(unplaced_of(season, chart, stay))
  }

  for promise in 0..lodge.promises.size {
    proposed.broken_promises.append(breaches_of(season, chart, promise))
  }

  proposed
}

// A row runs for as long as the same guests are in the same cabin.
fn placements_of(season: Season, chart: Chart, at: Size) -> List<Placement> {
  stay = season.stays[at]
  var rows = List<Placement>()
  for index, leg in stay.legs {
    nights = season.calendar.nights_in(stay.start + index)
    for share in chart.lodgings[at].legs[index] {
      if edit rows.last_where(row => row.cabin == share.cabin) is some(row)
          and row.nights.end == nights.first
          and row.guests == share.guests {
        row.nights.end = nights.end
        for booking in leg.bookings { row.bookings.push_unique(booking) }
      } else {
        rows.push(Placement {
          party: stay.party,
          cabin: share.cabin,
          nights,
          guests: share.guests,
          bookings: leg.bookings,
        })
      }
    }
  }

  rows
}

fn unplaced_of(season: Season, chart: Chart, at: Size) -> List<Unplaced> {
  stay = season.stays[at]
  var rows = List<Unplaced>()
  for index, leg in stay.legs {
    guests = leg.guests.without(dividing.headcount(chart.lodgings[at].legs[index]))
    if guests.total() == 0 { continue }
    nights = season.calendar.nights_in(stay.start + index)
    reason = shortage(season, at, index)
    if edit rows.last() is some(row)
        and (row.nights.end, row.guests, row.reason) == (nights.first, guests, reason) {
      row.nights.end = nights.end
      for booking in leg.bookings { row.bookings.push_unique(booking) }
    } else {
      rows.push(Unplaced { party: stay.party, nights, guests, reason, bookings: leg.bookings })
    }
  }

  rows
}

fn shortage(season: Season, stay: Size, index: Size) -> Shortage {
  leg = season.stays[stay].legs[index]
  if leg.guests.adults == 0 { return :no_adult }

  (cabins, promised) = (season.lodge.cabins[..], season.promised_cabins(stay, index))
  var suitable = List<Size>()
  for cabin in 0..cabins.size {
    if season.upgrade_steps(leg.category, cabin) is not none and not promised.has(cabin) {
      suitable.push(cabin)
    }
  }

  if dividing.most_housed(cabins, leg.guests, [], promised + suitable) < leg.guests.total() {
    return :no_fit
  }

  if dividing.most_housed(cabins, leg.guests, promised, suitable) < leg.guests.total() {
    return :promise_too_small
  }

  period = season.stays[stay].start + index
  if suitable.any(cabin => season.availability.status(period, cabin) is :closed) {
    :repairs
  } else {
    :overbooked
  }
}

fn breaches_of(season: Season, chart: Chart, promise: Size) -> List<BrokenPromise> {
  booking = season.lodge.bookings[season.lodge.promises[promise].booking]
  periods = season.calendar.periods_of(booking.nights)
  var rows = List<BrokenPromise>()
  for period in periods.first..periods.end {
    reason = obstacle(season, chart, promise, period) else continue
    nights = season.calendar.nights_in(period)
    if edit rows.last() is some(row) and row.nights.end == nights.first and row.reason == reason {
      row.nights.end = nights.end
    } else {
      rows.push(BrokenPromise { promise, nights, reason })
    }
  }

  rows
}

// Returns none if the promise is kept in this period.
fn obstacle(season: Season, chart: Chart, at: Size, period: Size) -> Obstacle? {
  promise = season.lodge.promises[at]
  if chart.holder(period, promise.cabin) is some(holder) {
    stay = season.stays[holder]
    if stay.legs[period - stay.start].bookings.has(promise.booking) { return none }
  }

  match season.availability.status(period, promise.cabin) {
    :closed => :closed
    :held(first) if first != at => :promised_to(season.lodge.promises[first].booking)
    :held(_) => :cannot_fill
    :open => panic("a promised cabin is held unless it's closed")
  }
}
