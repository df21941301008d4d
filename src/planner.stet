// Makes the plan: runs the search, turns its chart into rows, and has them audited.
import ./audit
import ./chart { Chart }
import ./lodge { Lodge }
import ./move_list
import ./plan { BrokenPromise, Obstacle, Plan }
import ./rows
import ./rules
import ./search
import ./season { Season }

pub fn make_plan(lodge: Lodge, max_effort: Int = Int.max_value()) -> Plan {
  claim rules.is_safe(lodge, result)

  proposed = propose(lodge, max_effort)
  if not audit.passes(lodge, proposed) { panic("the search made a plan that breaks a rule") }
  proposed
}

fn propose(lodge: Lodge, max_effort: Int) -> Plan {
  season = Season(lodge)
  chart = search.arrange(season, max_effort)
  var proposed = Plan { moves: move_list.list(season, chart) }
  for stay in 0..season.stays.size {
    proposed.placements.append(rows.placements(season, stay, chart.lodgings[stay].legs))
    proposed.unplaced.append(rows.unplaced(season, chart, stay))
    proposed.joined.append(season.stays[stay].joined_bookings())
  }

  for promise in 0..lodge.promises.size {
    proposed.broken_promises.append(breaches_of(season, chart, promise))
  }

  proposed
}

fn breaches_of(season: Season, chart: Chart, promise: Size) -> List<BrokenPromise> {
  booking = season.lodge.bookings[season.lodge.promises[promise].booking]
  periods = season.calendar.periods_of(booking.nights)
  var found = List<BrokenPromise>()
  for period in periods.first..periods.end {
    reason = obstacle(season, chart, promise, period) else continue
    nights = season.calendar.nights_in(period)
    if edit found.last() is some(row) and row.nights.end == nights.first and row.reason == reason {
      row.nights.end = nights.end
    } else {
      found.push(BrokenPromise { promise, nights, reason })
    }
  }

  found
}

// Returns none if the promise is kept in this period.
fn obstacle(season: Season, chart: Chart, at: Size, period: Size) -> Obstacle? {
  promise = season.lodge.promises[at]
  if chart.holder(period, promise.cabin) is some(holder) {
    index = period - season.stays[holder].start
    leg = season.stays[holder].legs[index]
    is_kept = chart.lodgings[holder].legs[index].any(share => {
      share.cabin == promise.cabin and leg.group_of(share.strand).booking == promise.booking
    })

    if is_kept { return none }
  }

  match season.availability.status(period, promise.cabin) {
    :closed => :closed
    :held(first) if first != at => :promised_to(season.lodge.promises[first].booking)
    :held(_) => :cannot_fill
    :open => panic("a promised cabin is held unless it's closed")
  }
}
