// The problem that the search has to solve, in the form in which it looks things up.
import ./availability { Availability }
import ./calendar { Calendar }
import ./costs { Outlay }
import ./history { Past }
import ./lodge { Lodge }
import ./seating { Household }
import ./stays { Group, Stay }
import ./suiting

// The kinds of search, each with what it knows of every stay. search.stet says how they go.
pub type Mode =
  | first_run
  | revising(pasts: List<Past>)                          // There is a previous import.
  | reuniting(pasts: List<Past>, budgets: List<Outlay>)  // A revision may end with this.

pub type Season {
  pub readonly lodge: Lodge,
  pub readonly calendar: Calendar,
  pub readonly availability: Availability,
  pub readonly stays: List<Stay>,
  pub readonly mode: Mode = :first_run,
  promised: List<List<List<List<Size>>>>,  // by stay, leg and group
  present: List<List<Size>>,  // the stays in each period
  visits: List<List<Size>>,  // the stays of each party
  levels: List<Size>,  // for each category, how many different ranks are below it
  suitable: List<List<Size>> = [],  // by category
}

pub fn Season.new(lodge: Lodge) -> Season {
  periods = Calendar(lodge)
  var season = Season.of(lodge, periods, stays.join(lodge, periods))
  previous = lodge.previous else return season
  pasts = history.recall(season, previous)
  for at, past in pasts {
    for index, leg in past.legs {
      for group, owed in leg.owed { season.stays[at].legs[index].groups[group].owed = owed }
    }
  }

  season.mode = :revising(pasts)
  season
}

// The same problem, in which new children come before their party's rows but within its budgets.
pub fn Season.for_reuniting(self, take budgets: List<Outlay>) -> Season {
  :revising(pasts) = @mode else panic("only a revision has new children")
  Season { ..self, mode: :reuniting(pasts, budgets) }
}

// Makes a season for a first run, whatever the lodge's files are.
pub fn Season.of(lodge: Lodge, periods: Calendar, take joined: List<Stay>) -> Season {
  available = Availability(lodge, periods)
  promised = joined.map(stay => {
    List.filled_by(
      stay.legs.size,
      at => available.promised_to(lodge, stay.legs[at], stay.start + at),
    )
  })

  var present = List.filled(periods.period_count(), List<Size>())
  var visits = List.filled(lodge.parties.size, List<Size>())
  for at, stay in joined {
    visits[stay.party].push(at)
    for period in stay.start..stay.periods().end { present[period].push(at) }
  }

  ranks = Set.of(lodge.categories.map(category => category.rank))
  levels = lodge.categories.map(category => Size(ranks.count(rank => rank < category.rank)))
  var season = Season {
    lodge,
    calendar: periods,
    availability: available,
    stays: joined,
    promised,
    present,
    visits,
    levels,
  }

  cabins = List.filled_by(lodge.cabins.size, cabin => Size(cabin))
  for category in 0..lodge.categories.size {
    good = cabins.filter(cabin => suiting.suits_adults(lodge, category, cabin))
    season.suitable.push(good)
  }

  season
}

// What the previous import means for a stay, or none on a first run.
pub fn Season.past_of(self, stay: Size) -> read Past? {
  match @mode {
    :first_run => none
    :revising(pasts) | :reuniting(pasts, _) => pasts[stay]
  }
}

pub fn Season.stays_in(self, period: Size) -> [Size] { @present[period] }

pub fn Season.stays_of(self, party: Size) -> [Size] { @visits[party] }

// The cabins of this category, and those that are an upgrade from it.
pub fn Season.cabins_for(self, category: Size) -> [Size] { @suitable[category] }

// The cabins that each group has to use on this leg of a stay.
pub fn Season.promised_cabins(self, stay: Size, leg: Size) -> [List<Size>] { @promised[stay][leg] }

pub fn Season.household(self, stay: Size, leg: Size) -> Household {
  Household {
    lodge: @lodge,
    groups: @stays[stay].legs[leg].groups,
    promised: @promised[stay][leg],
    wards: if @past_of(stay) is some(past) { past.legs[leg].wards[..] } else { [] },
  }
}

// The stay's bookings for children alone that are new since a previous import.
pub fn Season.new_children(self, stay: Size) -> [Size] {
  if @past_of(stay) is some(past) { past.new_children[..] } else { [] }
}

// Returns how many steps the cabin is above the category, or none if it isn't good enough.
pub fn Season.upgrade_steps(self, category: Size, cabin: Size) -> Size? {
  if not suiting.suits_adults(@lodge, category, cabin) { return none }
  @levels[@lodge.cabins[cabin].category] - @levels[category]
}

pub fn Season.suits(self, group: Group, cabin: Size) -> Bool {
  suiting.suits(@lodge, group.category, group.guests, cabin)
}
