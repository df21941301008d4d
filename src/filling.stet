// Makes one period house as many guests as it would if it were planned alone, whatever moves that
// takes. Who can sleep where on a night doesn't depend on any other night, so this is always
// possible.
import ./calendar { Periods }
import ./chart { Chart }
import ./dividing { Share }
import ./history
import ./lodge { Booking, Closure, Lodge, PreviousRow, Promise }
import ./owing { Owed, Shortfall }
import ./packing { Demand }
import ./rooming
import ./search
import ./season { Season }
import ./seating { Household, Room }
import ./shortages
import ./stays { Group }

// An open cabin, and the booking whose adults are to have it.
data Allotment { booking: Size, cabin: Size }

pub fn shortfall_in(season: Season, chart: Chart, period: Size) -> Shortfall {
  var total = Shortfall {}
  for stay in season.stays_in(period) {
    total = total.plus(shortfall_with(season, stay, period, chart.shares(season, stay, period)))
  }

  total
}

fn shortfall_with(season: Season, stay: Size, period: Size, shares: [Share]) -> Shortfall {
  stays.shortfall_of(season.stays[stay].leg_in(period).groups, shares)
}

// Leaves the chart as it is unless more guests can be housed.
pub fn fill(season: Season, edit chart: Chart, period: Size, max_effort: Int) {
  open = open_cabins(season, period)
  (demands, bookings) = demands_in(season, period)
  is_exact =
    season.stays_in(period).all(stay => season.stays[stay].leg_in(period).lone_children() == 0)
  verdict = packing.solve(season.lodge.cabins, open, demands, shortfall_in(season, chart, period))
  allotments = match verdict {
    :better(picks) if is_exact => {
      if is_left_as_it_was(season, chart, period, max_effort) { return }
      picks.map(pick => Allotment { booking: bookings[pick.demand], cabin: pick.cabin })
    }
    :no_better => return
    else => planned_alone(season, period, max_effort) else return
  }

  adopt(season, edit chart, period, allotments)
}

// Returns false only if it's certain that no plan could house more.
pub fn may_house_more(season: Season, chart: Chart, period: Size) -> Bool {
  (shortfall, open) = (shortfall_in(season, chart, period), open_cabins(season, period))
  shortfall.unplaced > 0
    and packing.solve(season.lodge.cabins, open, demands_in(season, period).0, shortfall)
      is not :no_better
}

// Whether a period is just as the previous import had it, and is as full as a first run is sure to
// make it. Such a period isn't searched. It may be that first run's own, and any bed that the first
// run missed would then be a change with no cause.
pub fn is_left_as_it_was(season: Season, chart: Chart, period: Size, max_effort: Int) -> Bool {
  if not is_unchanged(season, chart, period) { return false }
  (alone, _) = cut_down(season, period, none)
  shortfall_in(season, chart, period).unplaced
    <= shortfall_in(alone, search.arrange(alone, max_effort), 0).unplaced
}

fn is_unchanged(season: Season, chart: Chart, period: Size) -> Bool {
  previous = previous_rows_in(season, period) else return false
  history.are_alike(season, previous, rows_on(season, chart, period))
}

// Does to a period what a run on this chart's own import would, so that such a run finds nothing
// left to do. Returns whether that houses more.
pub fn forestall(season: Season, edit chart: Chart, period: Size, max_effort: Int) -> Bool {
  if not may_house_more(season, chart, period) or is_unchanged(season, chart, period) {
    return false
  }

  before = shortfall_in(season, chart, period)
  (alone, here) = cut_down(season, period, rows_on(season, chart, period))
  allotments = allotments_of(alone, search.revise_once(alone, max_effort), here)
  adopt(season, edit chart, period, allotments, keeps_beds: true)
  shortfall_in(season, chart, period) < before
}

// A demand for each booking, and which booking that is. But a party with children who were booked
// alone makes one demand, which may be easier to meet than its bookings really are.
fn demands_in(season: Season, period: Size) -> (List<Demand>, List<Size>) {
  var demands = List<Demand>(), bookings = List<Size>()
  for stay in season.stays_in(period) {
    leg = season.stays[stay].leg_in(period)
    home = season.household(stay, period - season.stays[stay].start)
    all = List.filled_by(leg.groups.size, at => Size(at))
    for groups in all.chunks(if leg.lone_children() > 0 { all.size } else { 1 }) {
      demands.push(shortages.demand_of(season, home, groups))
      bookings.push(leg.groups[groups[0]].booking)
    }
  }

  (demands, bookings)
}

// Searches the lodge as it would be if its files were cut down to this period, for when there's no
// exact answer. If that is all they have, it's searched without its previous import, if it has one.
fn planned_alone(season: Season, period: Size, max_effort: Int) -> List<Allotment>? {
  is_all = season.calendar.period_count() == 1
  if is_all and season.mode is :first_run { return none }
  (alone, here) =
    cut_down(season, period, if is_all { none } else { previous_rows_in(season, period) })
  allotments_of(alone, search.arrange(alone, max_effort), here)
}

// Also returns which of the whole lodge's bookings each of the new season's is.
fn cut_down(season: Season, period: Size, previous: List<PreviousRow>?) -> (Season, List<Size>) {
  (whole, nights) = (season.lodge, season.calendar.nights_in(period))
  here = List
    .filled_by(whole.bookings.size, at => Size(at))
    .filter(at => whole.bookings[at].nights.overlaps(nights))
  alone = Season(Lodge {
    categories: whole.categories,
    cabins: whole.cabins,
    parties: whole.parties,
    bookings: here.map(at => Booking { ..whole.bookings[at], nights }),
    closures: whole.closures
      .filter(row => row.nights.overlaps(nights))
      .map(row => Closure { ..row, nights }),
    promises: whole.promises.filter_map(row => Promise {
      ..row,
      booking: try here.find(row.booking),
    }),
    previous: previous.map(rows => rows.map(row => PreviousRow {
      ..row,
      bookings: row.bookings.filter_map(booking => here.find(booking)),
    })),
  })

  (alone, here)
}

fn allotments_of(alone: Season, chart: Chart, here: [Size]) -> List<Allotment> {
  open_cabins(alone, 0)
    .filter_map(cabin => Allotment { booking: here[try host_of(alone, chart, 0, cabin)], cabin })
}

// Any previous import, cut down to one period.
fn previous_rows_in(season: Season, period: Size) -> List<PreviousRow>? {
  previous = try season.lodge.previous
  nights = season.calendar.nights_in(period)
  previous.filter(row => row.nights.overlaps(nights)).map(row => PreviousRow { ..row, nights })
}

// The chart's own import, cut down to one period.
fn rows_on(season: Season, chart: Chart, period: Size) -> List<PreviousRow> {
  var rows = List<PreviousRow>()
  for stay in season.stays_in(period) {
    leg = season.stays[stay].leg_in(period)
    for shares in chart.shares(season, stay, period).chunks_by(share => share.cabin) {
      rows.push(PreviousRow {
        cabin: shares[0].cabin,
        party: season.stays[stay].party,
        nights: season.calendar.nights_in(period),
        guests: dividing.headcount(shares),
        bookings: shares.map(share => leg.group_of(share.strand).booking),
      })
    }
  }

  rows
}

fn open_cabins(season: Season, period: Size) -> List<Size> {
  all = List.filled_by(season.lodge.cabins.size, cabin => Size(cabin))
  all.filter(cabin => season.availability.status(period, cabin) is :open)
}

// Exchanges cabins that are alike. Guests keep the one that they have if they can, or else the one
// that they had in the period before.
fn least_changed(
  season: Season,
  chart: Chart,
  period: Size,
  allotments: [Allotment],
) -> List<Allotment> {
  cabins = season.lodge.cabins[..]
  var free = open_cabins(season, period), waiting = copy allotments, given = List<Allotment>()
  precedents: [Size?; 3] = [period, max(period - 1, 0), none]
  for precedent in precedents {
    waiting.retain(wanted => {
      at = free.find_where(cabin => {
        cabins[cabin].kind() == cabins[wanted.cabin].kind()
          and (precedent.map(then => host_of(season, chart, then, cabin) == wanted.booking)
            else true)
      }) else return true

      given.push(Allotment { ..wanted, cabin: free.remove(at) })
      false
    })
  }

  given
}

// The booking whose adults are in the cabin.
fn host_of(season: Season, chart: Chart, period: Size, cabin: Size) -> Size? {
  stay = try chart.holder(period, cabin)
  hosts = try chart.shares(season, stay, period)
    .first_where(share => share.cabin == cabin and share.is_hosts())
  season.stays[stay].leg_in(period).group_of(hosts.strand).booking
}

// Gives everyone their promised cabins and ones like these, if that houses more than the chart
// does. With `keeps_beds`, those who have a bed are seated first, as the next run would seat them.
fn adopt(
  season: Season,
  edit chart: Chart,
  period: Size,
  wanted: [Allotment],
  keeps_beds: Bool = false,
) {
  allotments = least_changed(season, chart, period, wanted)
  present = season.stays_in(period)
  legs = present.map(stay => {
    booked = season.household(stay, period - season.stays[stay].start)
    now = chart.shares(season, stay, period)
    groups = if keeps_beds { stays.owed_beds_in(booked.groups, now) } else { copy booked.groups }
    home = Household { ..booked, groups }
    rooms = allotments.filter_map(given => Room {
      cabin: given.cabin,
      host: try home.groups.find_where(group => group.booking == given.booking),
    })

    shares = rooming.seat_in_wanted(home, rooms, chart.shares(season, stay, period - 1))

    // Those who have been told their cabins aren't shuffled between them.
    is_same = season.mode is not :first_run
      and rooming.rooms_of(home, shares) == rooming.rooms_of(home, now)
      and shortfall_with(season, stay, period, shares) >= shortfall_with(season, stay, period, now)
    if is_same { copy now } else { shares }
  })

  var shortfall = Shortfall {}
  for at, stay in present {
    shortfall = shortfall.plus(shortfall_with(season, stay, period, legs[at]))
  }

  if shortfall >= shortfall_in(season, chart, period) { return }
  for stay in present {
    chart.vacate(season, stay, Periods { first: period, end: period + 1 })
  }

  for at, stay in present { chart.put_from(season, stay, period, legs[at..at + 1]) }
}
