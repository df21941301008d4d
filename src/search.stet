// Looks for the chart that costs the guests least. It isn't certain to find the best, since it
// gives up on a stay after a fixed number of tries. But it ends with each night as full as it would
// be if it were planned alone.
//
// Each of the season's modes has a file that tells its run from start to end: first_run, revising
// and reuniting. They share three kinds of step, which are reworking, patching and closing. Where
// one of those goes by the mode, it asks a function in modes.stet.
part closing, first_run, modes, patching, reuniting, revising, reworking

import random { Rng }
import ./calendar { Periods }
import ./chart { Chart }
import ./costing { Lodging }
import ./costs { Cost, Outlay }
import ./dividing { Share }
import ./draft
import ./filling
import ./fitting { Taste }
import ./history { Past }
import ./mending
import ./moves { Move }
import ./owing { Shortfall }
import ./season { Mode, Season }
import ./stays { Leg }

// How many plain legs may be refitted in all. A badly overbooked lodge would otherwise take hours,
// for very little gain. This isn't a time limit, so that a slow computer gives the same import.
const base_effort = 500_000
const effort_per_stay = 1000
const offers_per_leg = 256  // Offering a guest a cabin this many times counts as one plain leg.
const draft_share = 8       // A draft gets this many times the effort that follows it.

// A tangle that takes more effort than this to refit is only ever drafted and mended.
const max_tangle_effort = 10_000

// Reworks seldom take a move out of a stay with more legs than this.
const max_rework_legs = 28

type Search {
  season: read Season,
  chart: Chart,
  rng: Rng,
  max_effort: Int,
  ideals: List<Cost> = [],  // what each stay would cost if it had the lodge to itself
  efforts: List<Int> = [],  // what it takes to refit each stay
  tries: List<Int> = [],
  allowances: List<Shortfall>,  // how far each period may fall short without being filled again
  is_crowded: List<Bool> = [],  // by stay, whether anyone is left out during it
}

// The rules hold however low `max_effort` is. Tests lower it, as a large lodge in effect does.
pub fn arrange(season: Season, max_effort: Int = Int.max_value()) -> Chart {
  match season.mode {
    :first_run => arrange_afresh(season, max_effort)
    :revising(_) => arrange_again(season, max_effort)
    :reuniting(_, _) => panic("reuniting only starts from a revision's chart")
  }
}

fn effort_for(season: Season, max_effort: Int) -> Int {
  min(base_effort + effort_per_stay * season.stays.size, max_effort)
}

// What it takes to refit a leg, in plain legs. Many children who were booked alone are far more
// work than their few groups suggest. Each may add a cabin, after which the party is seated again
// without each of its cabins in turn, and a seating offers every guest every cabin.
fn effort_of(leg: Leg, cabin_count: Size) -> Int {
  cabins = min(leg.groups.sum(group => group.guests.adults), cabin_count)
  seatings = min(leg.lone_children(), cabins) * cabins
  offers = seatings * leg.groups.sum(group => group.guests.total()) * cabins
  max(leg.groups.size * leg.groups.size, offers / offers_per_leg)
}

fn Search.new(season: Season, max_effort: Int) -> Search {
  allowances = List.filled(season.calendar.period_count(), Shortfall {})

  // The seed is fixed, so that the same files always give the same import.
  var search = Search { season, chart: Chart(season), rng: random.new(1), max_effort, allowances }
  for at, stay in season.stays {
    search.efforts.push(stay.legs.sum(leg => effort_of(leg, season.lodge.cabins.size)))
    search.ideals.push(search.ideal_for(at))
  }

  search
}

fn Search.ideal_for(edit self, stay: Size) -> Cost {
  if @is_unwieldy(stay) { return Cost {} }
  cost = fitting.best_fit(@season, @chart, stay, edit @rng).cost

  // A tangle's first fit may be far from its best, so it is held to a perfect one.
  if not @season.stays[stay].is_tangled() { return cost }
  Cost { outlay: Outlay { cabin_nights: cost.outlay.cabin_nights } }
}

fn Search.is_unwieldy(self, stay: Size) -> Bool {
  @efforts[stay] > max_tangle_effort and @season.stays[stay].is_tangled()
}
