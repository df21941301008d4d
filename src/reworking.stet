// Improves a chart by refitting each stay that came off badly, together with some of its neighbors.
part of search

// How many fruitless tries a stay gets. A try that helps gives all its stays a new start.
const tries_if_upset = 3000
const tries_if_upgraded = 300

// How many other cabins a try may clear, and for how many periods on either side of the stay.
const max_cabins = 5
const max_margin = 16

// Which stays get tries. Finding beds makes moves as it goes, so those get a turn of their own
// afterward.
type Aim =
  | everything
  | tangles  // the same, but only for tangled stays
  | moves
  | beds     // and moves
  | changes  // from the previous import
  | kin      // the same, but only for stays with new children

fn Search.improve(edit self, aim: Aim, effort: Int) {
  @tries = List.filled(@season.stays.size, 0)
  var effort_left = effort, has_tried = true
  while effort_left > 0 and has_tried {
    has_tried = false
    for stay in 0..@season.stays.size {
      if @tries[stay] >= @tries_deserved(stay, aim) { continue }
      @tries[stay] += 1
      effort_left -= @rework(stay)
      has_tried = true
    }
  }
}

fn Search.tries_deserved(self, stay: Size, aim: Aim) -> Int {
  if @is_unwieldy(stay) { return 0 }
  match aim {
    :everything => @tries_for_cost(stay)
    :tangles => if @season.stays[stay].is_tangled() { @tries_for_cost(stay) } else { 0 }
    :moves => if @chart.lodgings[stay].move_count() > 0 { tries_if_upset } else { 0 }
    :beds => if @is_upset(stay) { tries_if_upset } else { 0 }
    :changes => @tries_for_change(stay)
    :kin => if @season.new_children(stay).is_empty() { 0 } else { @tries_for_change(stay) }
  }
}

fn Search.tries_for_cost(self, stay: Size) -> Int {
  if @is_upset(stay) { return tries_if_upset }
  cost = @chart.lodgings[stay].cost
  if cost > @ideals[stay] or cost.outlay.upgrade_nights > 0 { tries_if_upgraded } else { 0 }
}

// Whether the stay has a move, or lacks beds that it could have in an empty lodge.
fn Search.is_upset(self, stay: Size) -> Bool {
  lodging = @chart.lodgings[stay]
  lodging.move_count() > 0 or lodging.cost.shortfall.unplaced > @ideals[stay].shortfall.unplaced
}

// Refits a stay and some of its neighbors, and undoes that if it's worse. A change that is just as
// good is kept, since a move may have to pass through several stays before it can be removed.
// Returns the effort that it took.
fn Search.rework(edit self, target: Size) -> Int {
  window = @window_around(target)
  var group = @neighbors(target, window)
  @widen(edit group, window)
  group.retain(stay => @may_rework(stay))
  if @rng.chance(0.5) { group.sort() } else { @rng.shuffle(edit group) }
  before = group.map(stay => copy @chart.lodgings[stay])
  old_cost = @cost_of(group)

  // If they vacate only the window, those who are refitted first get the first choice just there.
  is_partial = @rng.chance(0.3)
  for stay in group {
    @chart.vacate(@season, stay, if is_partial { window } else { @season.stays[stay].periods() })
  }

  choices = mixes_for(@season.mode)
  tastes = choices[@rng.below(choices.size)][..]
  for stay in group {
    _ = @chart.lift(@season, stay)
    taste = tastes[@rng.below(tastes.size)]
    @chart.put(@season, stay, fitting.fit(@season, @chart, stay, taste, edit @rng))
  }

  for stay in group { _ = @settle(stay) }

  new_cost = @cost_of(group)
  if new_cost > old_cost or @forbids(target, group, before) {
    for stay in group { _ = @chart.lift(@season, stay) }
    for at, stay in group { @chart.put(@season, stay, before[at]) }
  } else if new_cost < old_cost {
    for stay in group { @tries[stay] = 0 }
  }

  group.sum(stay => @efforts[stay])
}

// Either part of the stay, or all of it with a margin.
fn Search.window_around(edit self, stay: Size) -> Periods {
  periods = @season.stays[stay].periods()
  if @rng.chance(0.4) {
    first = periods.first + @rng.below(periods.end - periods.first)
    return Periods { first, end: first + 1 + @rng.below(periods.end - first) }
  }

  margin = 1 + @rng.below(max_margin)
  Periods {
    first: max(periods.first - @rng.below(margin), 0),
    end: min(periods.end + @rng.below(margin), @season.calendar.period_count()),
  }
}

// The stay, those who are in its way during the window, those who are in theirs, and so on.
fn Search.neighbors(edit self, target: Size, window: Periods) -> List<Size> {
  var group: List<Size> = [target], cabins = List<Size>()
  for shares in @chart.lodgings[target].legs {
    for share in shares { cabins.push_unique(share.cabin) }
  }

  for cabin in cabins { @add_holders(edit group, cabin, window) }
  for _ in 0..=@rng.below(max_cabins) {
    seeker = if @rng.chance(0.5) { target } else { group[@rng.below(group.size)] }
    if @cabin_for(seeker) is some(cabin) { @add_holders(edit group, cabin, window) }
  }

  // Others who came off badly may have a cabin to give up, or a use for one.
  if @rng.chance(0.5) {
    present = @season.stays_in(window.first + @rng.below(window.end - window.first))
    unlucky = present.filter(stay => @chart.lodgings[stay].cost > @ideals[stay])
    count = min(1 + @rng.below(max_cabins), unlucky.size)
    for stay in @rng.sample(unlucky, count) { group.push_unique(stay) }
  }

  group
}

fn Search.add_holders(self, edit group: List<Size>, cabin: Size, window: Periods) {
  for period in window.first..window.end {
    if @chart.holder(period, cabin) is some(stay) { group.push_unique(stay) }
  }
}

// Picks a cabin that the stay could use, and more often one of its own category than an upgrade.
fn Search.cabin_for(edit self, stay: Size) -> Size? {
  legs = @season.stays[stay].legs[..]
  groups = legs[@rng.below(legs.size)].groups[..]
  category = groups[if groups.size > 1 { @rng.below(groups.size) } else { 0 }].category
  may_upgrade = @rng.chance(0.5)
  suitable = @season.cabins_for(category)
  if may_upgrade { return @rng.choice(suitable) }
  @rng.choice(suitable.filter(cabin => @season.lodge.cabins[cabin].category == category))
}
