// Looks for the chart that costs the guests least. It fits the stays in order of arrival, and then
// keeps refitting each one that came off badly together with some of its neighbors. It isn't
// certain to find the best chart, since it gives up on a stay after a fixed number of tries. But it
// ends with each night as full as it would be if it were planned alone.
part patching, reuniting, revising

import random { Rng }
import ./calendar { Periods }
import ./chart { Chart }
import ./costing { Lodging }
import ./costs { Cost, Outlay }
import ./dividing { Share }
import ./draft
import ./filling
import ./fitting { Taste }
import ./history { Past }
import ./mending
import ./moves { Move }
import ./owing { Shortfall }
import ./season { Season }
import ./stays { Leg }

// How many fruitless tries a stay gets. A try that helps gives all its stays a new start.
const tries_if_upset = 3000
const tries_if_upgraded = 300

// How many plain legs may be refitted in all. A badly overbooked lodge would otherwise take hours,
// for very little gain. This isn't a time limit, so that a slow computer gives the same import.
const base_effort = 500_000
const effort_per_stay = 1000
const offers_per_leg = 256  // Offering a guest a cabin this many times counts as one plain leg.
const draft_share = 8       // A draft gets this many times the effort that follows it.

// A tangle that takes more effort than this to refit is only ever drafted and mended.
const max_tangle_effort = 10_000

// Reworks seldom take a move out of a stay with more legs than this.
const max_rework_legs = 28

// How many other cabins a try may clear, and for how many periods on either side of the stay.
const max_cabins = 5
const max_margin = 16

// Each try picks one of these, and each of its stays picks a taste from that.
const mixes: List<List<Taste>> = [
  [:thrifty],
  [:thrifty],
  [:thrifty, :roomy, :careless],
  [:thrifty, :humble],
  [:humble],
  [:thrifty, :roomy, :careless, :humble, :restless],
  [:thrifty, :restless, :modest],
]

type Search {
  season: read Season,
  chart: Chart,
  rng: Rng,
  max_effort: Int,
  ideals: List<Cost> = [],  // what each stay would cost if it had the lodge to itself
  efforts: List<Int> = [],  // what it takes to refit each stay
  tries: List<Int> = [],
  allowances: List<Shortfall>,  // how far each period may fall short without being filled again
  is_crowded: List<Bool> = [],  // by stay, whether anyone is left out during it
}

// The rules hold however low `max_effort` is. Tests lower it, as a large lodge in effect does.
pub fn arrange(season: Season, max_effort: Int = Int.max_value()) -> Chart {
  if season.mode is not :first_run { return revise(season, max_effort) }
  if not season.stays.any(stay => stay.is_tangled()) {
    return arrange_untangled(season, max_effort)
  }

  // A large tangle is seldom improved by refitting all of it. So its strands are first arranged
  // one by one, and the search then only has to put right what that overlooks.
  simpler = draft.season_for(season)
  var search = Search(season, max_effort)
  search.chart = draft.carry_over(simpler, arrange_untangled(simpler, max_effort), season)
  _ = search.mend_all()
  effort = effort_for(season, max_effort) / draft_share
  search.improve(:tangles, effort)
  search.fill_and_spare_moves(effort)
  search.finish()
  take search.chart
}

fn arrange_untangled(season: Season, max_effort: Int) -> Chart {
  var search = Search(season, max_effort)
  for stay in 0..season.stays.size {
    search.chart.put(season, stay, fitting.best_fit(season, search.chart, stay, edit search.rng))
  }

  search.improve(:everything, effort_for(season, max_effort))
  search.fill_and_spare_moves(effort_for(season, max_effort))
  search.finish()
  take search.chart
}

fn effort_for(season: Season, max_effort: Int) -> Int {
  min(base_effort + effort_per_stay * season.stays.size, max_effort)
}

// What it takes to refit a leg, in plain legs. Many children who were booked alone are far more
// work than their few groups suggest. Each may add a cabin, after which the party is seated again
// without each of its cabins in turn, and a seating offers every guest every cabin.
fn effort_of(leg: Leg, cabin_count: Size) -> Int {
  cabins = min(leg.groups.sum(group => group.guests.adults), cabin_count)
  seatings = min(leg.lone_children(), cabins) * cabins
  offers = seatings * leg.groups.sum(group => group.guests.total()) * cabins
  max(leg.groups.size * leg.groups.size, offers / offers_per_leg)
}

fn Search.new(season: Season, max_effort: Int) -> Search {
  allowances = List.filled(season.calendar.period_count(), Shortfall {})

  // The seed is fixed, so that the same files always give the same import.
  var search = Search { season, chart: Chart(season), rng: random.new(1), max_effort, allowances }
  for at, stay in season.stays {
    search.efforts.push(stay.legs.sum(leg => effort_of(leg, season.lodge.cabins.size)))
    search.ideals.push(search.ideal_for(at))
  }

  search
}

fn Search.ideal_for(edit self, stay: Size) -> Cost {
  if @is_unwieldy(stay) { return Cost {} }
  cost = fitting.best_fit(@season, @chart, stay, edit @rng).cost

  // A tangle's first fit may be far from its best, so it is held to a perfect one.
  if not @season.stays[stay].is_tangled() { return cost }
  Cost { outlay: Outlay { cabin_nights: cost.outlay.cabin_nights } }
}

fn Search.is_unwieldy(self, stay: Size) -> Bool {
  @efforts[stay] > max_tangle_effort and @season.stays[stay].is_tangled()
}

// Finds the last beds, and then takes out the moves that they don't need. Filling a night moves
// guests in the middle of any stay, which only patches can put right.
fn Search.fill_and_spare_moves(edit self, effort: Int) {
  has_filled = @fill_nights()
  if not has_filled { @improve(:moves, effort) }
  if has_filled
      or @chart.lodgings.any(own => own.move_count() > 0 and own.legs.size > max_rework_legs) {
    @patch_all(effort)
  }
}

// This comes last, so that nobody is left without a cabin that a rework has freed, and no night
// gives up a bed for the sake of another.
fn Search.finish(edit self) {
  while @mend_all() or @settle_all() or @fill_nights() or @regroup_all() {}
}

// Returns whether any night could house more.
fn Search.fill_nights(edit self) -> Bool {
  var has_improved = false
  for period in 0..@allowances.size {
    shortfall = filling.shortfall_in(@season, @chart, period)
    if shortfall <= @allowances[period] { continue }
    filling.fill(@season, edit @chart, period, @max_effort)
    @allowances[period] = filling.shortfall_in(@season, @chart, period)
    if @allowances[period] < shortfall { has_improved = true }
  }

  has_improved
}

// Finding beds makes moves as it goes, so those get a turn of their own afterward.
type Aim = everything | moves | tangles | changes | beds | kin

fn Search.improve(edit self, aim: Aim, effort: Int) {
  @tries = List.filled(@season.stays.size, 0)
  var effort_left = effort, has_tried = true
  while effort_left > 0 and has_tried {
    has_tried = false
    for stay in 0..@season.stays.size {
      if @tries[stay] >= @tries_deserved(stay, aim) { continue }
      @tries[stay] += 1
      effort_left -= @rework(stay)
      has_tried = true
    }
  }
}

fn Search.tries_deserved(self, stay: Size, aim: Aim) -> Int {
  if aim is :tangles and not @season.stays[stay].is_tangled() { return 0 }
  if @is_unwieldy(stay) { return 0 }
  if aim is :kin and @season.new_children(stay).is_empty() { return 0 }
  if aim is :changes | :kin { return @tries_for_change(stay) }
  (cost, ideal) = (@chart.lodgings[stay].cost, @ideals[stay])
  if @chart.lodgings[stay].move_count() > 0 { return tries_if_upset }
  if aim is :moves { return 0 }
  if cost.shortfall.unplaced > ideal.shortfall.unplaced { return tries_if_upset }
  if aim is :beds { return 0 }
  if cost > ideal or cost.outlay.upgrade_nights > 0 { tries_if_upgraded } else { 0 }
}

// Refits a stay and some of its neighbors, and undoes that if it's worse. A change that is just as
// good is kept, since a move may have to pass through several stays before it can be removed.
// Returns the effort that it took.
fn Search.rework(edit self, target: Size) -> Int {
  window = @window_around(target)
  var group = @neighbors(target, window)
  if @season.mode is not :first_run {
    @add_chain(edit group, window)
    group.retain(stay => not @is_long(stay))
  }

  group.retain(stay => not @is_unwieldy(stay))
  if @rng.chance(0.5) { group.sort() } else { @rng.shuffle(edit group) }
  before = group.map(stay => copy @chart.lodgings[stay])
  old_cost = @cost_of(group)

  // If they vacate only the window, those who are refitted first get the first choice just there.
  is_partial = @rng.chance(0.3)
  for stay in group {
    @chart.vacate(@season, stay, if is_partial { window } else { @season.stays[stay].periods() })
  }

  choices = if @season.mode is not :first_run { revision_mixes[..] } else { mixes[..] }
  tastes = choices[@rng.below(choices.size)][..]
  for stay in group {
    _ = @chart.lift(@season, stay)
    taste = tastes[@rng.below(tastes.size)]
    @chart.put(@season, stay, fitting.fit(@season, @chart, stay, taste, edit @rng))
  }

  for stay in group { _ = @settle(stay) }

  new_cost = @cost_of(group)
  if new_cost > old_cost or @disturbs_others(target, group, before) {
    for stay in group { _ = @chart.lift(@season, stay) }
    for at, stay in group { @chart.put(@season, stay, before[at]) }
  } else if new_cost < old_cost {
    for stay in group { @tries[stay] = 0 }
  }

  group.sum(stay => @efforts[stay])
}

// Either part of the stay, or all of it with a margin.
fn Search.window_around(edit self, stay: Size) -> Periods {
  periods = @season.stays[stay].periods()
  if @rng.chance(0.4) {
    first = periods.first + @rng.below(periods.end - periods.first)
    return Periods { first, end: first + 1 + @rng.below(periods.end - first) }
  }

  margin = 1 + @rng.below(max_margin)
  Periods {
    first: max(periods.first - @rng.below(margin), 0),
    end: min(periods.end + @rng.below(margin), @season.calendar.period_count()),
  }
}

// The stay, those who are in its way during the window, those who are in theirs, and so on.
fn Search.neighbors(edit self, target: Size, window: Periods) -> List<Size> {
  var group: List<Size> = [target], cabins = List<Size>()
  for shares in @chart.lodgings[target].legs {
    for share in shares { cabins.push_unique(share.cabin) }
  }

  for cabin in cabins { @add_holders(edit group, cabin, window) }
  for _ in 0..=@rng.below(max_cabins) {
    seeker = if @rng.chance(0.5) { target } else { group[@rng.below(group.size)] }
    if @cabin_for(seeker) is some(cabin) { @add_holders(edit group, cabin, window) }
  }

  // Others who came off badly may have a cabin to give up, or a use for one.
  if @rng.chance(0.5) {
    present = @season.stays_in(window.first + @rng.below(window.end - window.first))
    unlucky = present.filter(stay => @chart.lodgings[stay].cost > @ideals[stay])
    count = min(1 + @rng.below(max_cabins), unlucky.size)
    for stay in @rng.sample(unlucky, count) { group.push_unique(stay) }
  }

  group
}

fn Search.add_holders(self, edit group: List<Size>, cabin: Size, window: Periods) {
  for period in window.first..window.end {
    if @chart.holder(period, cabin) is some(stay) { group.push_unique(stay) }
  }
}

// Picks a cabin that the stay could use, and more often one of its own category than an upgrade.
fn Search.cabin_for(edit self, stay: Size) -> Size? {
  legs = @season.stays[stay].legs[..]
  groups = legs[@rng.below(legs.size)].groups[..]
  category = groups[if groups.size > 1 { @rng.below(groups.size) } else { 0 }].category
  may_upgrade = @rng.chance(0.5)
  suitable = @season.cabins_for(category)
  if may_upgrade { return @rng.choice(suitable) }
  @rng.choice(suitable.filter(cabin => @season.lodge.cabins[cabin].category == category))
}

// This leaves out how many guests move, so that a move can pass from a small party to a large one
// on its way to being removed.
fn Search.cost_of(self, group: [Size]) -> Cost {
  var total = Cost {}
  for stay in group { total = total.plus(@chart.lodgings[stay].cost) }
  if @season.mode is not :first_run {
    total.disruption.changed_parties = @count_changed_parties(group)
  }

  total.upheaval.moved_guests = 0
  total
}

// Returns whether any stay needed it.
fn Search.mend_all(edit self) -> Bool {
  var has_improved = false
  for stay in 0..@season.stays.size {
    if @chart.lodgings[stay].cost.upheaval.upsets == 0 { continue }
    before = @chart.lift(@season, stay)
    housed = mending.house_more(@season, @chart, stay, before)
    after = mending.spare_moves(@season, @chart, stay, housed)
    if after.legs != before.legs { has_improved = true }
    @chart.put(@season, stay, after)
  }

  has_improved
}

// Returns whether any stay did better.
fn Search.settle_all(edit self) -> Bool {
  var has_improved = false
  for stay in 0..@season.stays.size {
    if @settle(stay) { has_improved = true }
  }

  has_improved
}

// Returns whether any stay did better. It makes no more moves, or mending might undo it forever.
fn Search.regroup_all(edit self) -> Bool {
  var has_improved = false
  for stay in 0..@season.stays.size {
    if @regroup(stay) { has_improved = true }
  }

  has_improved
}

fn Search.regroup(edit self, stay: Size) -> Bool {
  if not @season.stays[stay].is_tangled()
      or (@season.mode is not :first_run and not @is_disturbed(stay)) {
    return false
  }

  before = @chart.lift(@season, stay)
  after = fitting.regroup(@season, @chart, stay, before, edit @rng)
  is_better = after.cost < before.cost
  @chart.put(@season, stay, after)
  is_better
}

// Refits one stay while the others remain where they are, and returns whether it did better.
fn Search.settle(edit self, stay: Size) -> Bool {
  if @chart.lodgings[stay].cost <= @ideals[stay] or @is_unwieldy(stay) { return false }
  before = @chart.lift(@season, stay)
  after = fitting.best_fit(@season, @chart, stay, edit @rng)
  is_better = after.cost < before.cost
  @chart.put(@season, stay, if is_better { after } else { before })
  is_better
}
