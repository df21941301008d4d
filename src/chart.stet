// The room chart: which stay has each cabin in each period.
import ./calendar { Periods }
import ./costing { Lodging }
import ./dividing { Share }
import ./season { Season }

pub type Chart {
  pub readonly lodgings: List<Lodging>,  // by stay, with no legs for one that isn't on the chart
  cabin_count: Size,
  holders: List<Size?>,
}

pub fn Chart.new(season: Season) -> Chart {
  cabin_count = season.lodge.cabins.size
  Chart {
    lodgings: List.filled(season.stays.size, Lodging.empty()),
    cabin_count,
    holders: List.filled(season.calendar.period_count() * cabin_count, none),
  }
}

pub fn Chart.holder(self, period: Size, cabin: Size) -> Size? {
  @holders[period * @cabin_count + cabin]
}

// Whether the cabin is open, promised to nobody and empty.
pub fn Chart.is_free(self, season: Season, period: Size, cabin: Size) -> Bool {
  @holder(period, cabin) is none and season.availability.status(period, cabin) is :open
}

// Where a stay's guests sleep in a period. There are none before it begins.
pub fn Chart.shares(self, season: Season, stay: Size, period: Int) -> [Share] {
  at = period - season.stays[stay].start
  if at < 0 { [] } else { @lodgings[stay].legs[at] }
}

// How many of a stay's guests have no bed in one of its periods.
pub fn Chart.unplaced(self, season: Season, stay: Size, period: Size) -> Int {
  groups = season.stays[stay].leg_in(period).groups[..]
  groups.sum(group => group.unplaced_in(@shares(season, stay, period)))
}

pub fn Chart.put(edit self, season: Season, stay: Size, take lodging: Lodging) {
  @hold(stay, season.stays[stay].start, lodging.legs)
  @lodgings[stay] = lodging
}

// Gives a stay new legs from this period on, in place of some that it has vacated.
pub fn Chart.put_from(edit self, season: Season, stay: Size, period: Size, legs: [List<Share>]) {
  @hold(stay, period, legs)
  @lodgings[stay].splice(season, stay, period - season.stays[stay].start, legs)
}

fn Chart.hold(edit self, stay: Size, period: Size, legs: [List<Share>]) {
  for at, shares in legs {
    for share in shares {
      if not share.is_hosts() { continue }
      edit holder = @holders[(period + at) * @cabin_count + share.cabin]
      if holder is not none { panic("only an empty cabin is given out") }
      holder = stay
    }
  }
}

// Takes a stay off the chart, and returns where it was.
pub fn Chart.lift(edit self, season: Season, stay: Size) -> Lodging {
  @vacate(season, stay, season.stays[stay].periods())
  replace(edit @lodgings[stay], Lodging.empty())
}

// Lets others take a stay's cabins in these periods. The stay then has to be lifted, or be
// given new legs for them.
pub fn Chart.vacate(edit self, season: Season, stay: Size, window: Periods) {
  start = season.stays[stay].start
  for period in max(window.first, start)..min(window.end, start + @lodgings[stay].legs.size) {
    for share in @lodgings[stay].legs[period - start] {
      edit holder = @holders[period * @cabin_count + share.cabin]
      if holder == stay { holder = none }
    }
  }
}
