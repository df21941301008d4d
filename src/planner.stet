// Makes the plan: runs the search, turns its chart into rows, and has them audited.
import ./audit
import ./changes
import ./chart { Chart }
import ./dividing
import ./lodge { Lodge }
import ./plan { BrokenPromise, Obstacle, Placement, Plan, Shortage, Unplaced }
import ./rules
import ./search
import ./season { Season }

pub fn make_plan(lodge: Lodge) -> Plan {
  claim rules.is_safe(lodge, result)

  proposed = propose(lodge)
  if not audit.passes(lodge, proposed) { panic("the search made a plan that breaks a rule") }
  proposed
}

fn propose(lodge: Lodge) -> Plan {
  season = Season(lodge)
  chart = search.arrange(season)
  var proposed = Plan { changes: changes.list(season, chart) }
  for stay in 0..season.stays.size {
    proposed.placements.append(placements_of(season, chart, stay))
    proposed.unplaced.append(unplaced_of(season, chart, stay))
  }

  for promise in 0..lodge.promises.size {
    proposed.broken_promises.append(breaches_of(season, chart, promise))
  }

  proposed
}

// A row runs for as long as the same guests are in the same cabin.
fn placements_of(season: Season, chart: Chart, at: Size) -> List<Placement> {
  stay = season.stays[at]
  var rows = List<(Size, Placement)>()
  for index, leg in stay.legs {
    nights = season.calendar.nights_in(stay.start + index)
    for share in chart.lodgings[at].legs[index] {
      bookings = leg.group_of(share.strand).bookings[..]
      if edit rows.last_where(((_, row)) => row.cabin == share.cabin) is some((strand, row))
          and (strand, row.nights.end, row.guests) == (share.strand, nights.first, share.guests) {
        row.nights.end = nights.end
        for booking in bookings { row.bookings.push_unique(booking) }
      } else {
        rows.push(
          (
            share.strand,
            Placement {
              party: stay.party,
              cabin: share.cabin,
              nights,
              guests: share.guests,
              bookings,
            },
          )
        )
      }
    }
  }

  rows.map(((_, row)) => row)
}

fn unplaced_of(season: Season, chart: Chart, at: Size) -> List<Unplaced> {
  stay = season.stays[at]
  var rows = List<(Size, Unplaced)>()
  for index, leg in stay.legs {
    nights = season.calendar.nights_in(stay.start + index)
    for position, group in leg.groups {
      housed = dividing.headcount_of(chart.lodgings[at].legs[index], group.strand)
      guests = group.guests.without(housed)
      if guests.total() == 0 { continue }
      reason = shortage(season, at, index, position)
      if edit rows.last_where(((strand, _)) => strand == group.strand) is some((_, row))
          and (row.nights.end, row.guests, row.reason) == (nights.first, guests, reason) {
        row.nights.end = nights.end
        for booking in group.bookings { row.bookings.push_unique(booking) }
      } else {
        row = Unplaced { party: stay.party, nights, guests, reason, bookings: group.bookings }
        rows.push((group.strand, row))
      }
    }
  }

  rows.map(((_, row)) => row)
}

fn shortage(season: Season, stay: Size, index: Size, position: Size) -> Shortage {
  group = season.stays[stay].legs[index].groups[position]
  if group.guests.adults == 0 { return :no_adult }

  (cabins, promised) = (season.lodge.cabins[..], season.promised_cabins(stay, index)[position][..])
  var suitable = List<Size>()
  for cabin in 0..cabins.size {
    if season.upgrade_steps(group.category, cabin) is not none and not promised.has(cabin) {
      suitable.push(cabin)
    }
  }

  if dividing.most_housed(cabins, group.guests, [], promised + suitable) < group.guests.total() {
    return :no_fit
  }

  if dividing.most_housed(cabins, group.guests, promised, suitable) < group.guests.total() {
    return :promise_too_small
  }

  period = season.stays[stay].start + index
  if suitable.any(cabin => season.availability.status(period, cabin) is :closed) {
    :repairs
  } else {
    :overbooked
  }
}

fn breaches_of(season: Season, chart: Chart, promise: Size) -> List<BrokenPromise> {
  booking = season.lodge.bookings[season.lodge.promises[promise].booking]
  periods = season.calendar.periods_of(booking.nights)
  var rows = List<BrokenPromise>()
  for period in periods.first..periods.end {
    reason = obstacle(season, chart, promise, period) else continue
    nights = season.calendar.nights_in(period)
    if edit rows.last() is some(row) and row.nights.end == nights.first and row.reason == reason {
      row.nights.end = nights.end
    } else {
      rows.push(BrokenPromise { promise, nights, reason })
    }
  }

  rows
}

// Returns none if the promise is kept in this period.
fn obstacle(season: Season, chart: Chart, at: Size, period: Size) -> Obstacle? {
  promise = season.lodge.promises[at]
  if chart.holder(period, promise.cabin) is some(holder) {
    index = period - season.stays[holder].start
    leg = season.stays[holder].legs[index]
    is_kept = chart.lodgings[holder].legs[index].any(share => {
      share.cabin == promise.cabin and leg.group_of(share.strand).bookings.has(promise.booking)
    })

    if is_kept { return none }
  }

  match season.availability.status(period, promise.cabin) {
    :closed => :closed
    :held(first) if first != at => :promised_to(season.lodge.promises[first].booking)
    :held(_) => :cannot_fill
    :open => panic("a promised cabin is held unless it's closed")
  }
}
