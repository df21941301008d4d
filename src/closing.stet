// The small steps with which every search ends. They come last, so that nobody is left without a
// cabin that a rework has freed, and no night gives up a bed for the sake of another.
part of search

// Every closing mends and regroups.
// - A revision doesn't settle. Its costs favor the previous rows, so that could bring back an old
//   move that mending has just taken out, and the two would never end.
// - Forestalling is itself a way of filling nights, as the next run would. It only closes to clear
//   up after each round of that.
table Closing  | settles: Bool | fills: Bool {
  first_run    | true          | true
  revision     | false         | true
  forestalling | false         | false
}

// Starts again from the first step whenever one helps.
fn Search.close(edit self, closing: Closing) {
  while @mend_all()
    or (closing.settles and @settle_all())
    or (closing.fills and @fill_nights())
    or @regroup_all() {}
}

// Returns whether any stay needed it.
fn Search.mend_all(edit self) -> Bool {
  var has_improved = false
  for stay in 0..@season.stays.size {
    if @chart.lodgings[stay].cost.upheaval.upsets == 0 { continue }
    before = @chart.lift(@season, stay)
    housed = mending.house_more(@season, @chart, stay, before)
    after = mending.spare_moves(@season, @chart, stay, housed)
    if after.legs != before.legs { has_improved = true }
    @chart.put(@season, stay, after)
  }

  has_improved
}

// Returns whether any stay did better.
fn Search.settle_all(edit self) -> Bool {
  var has_improved = false
  for stay in 0..@season.stays.size {
    if @settle(stay) { has_improved = true }
  }

  has_improved
}

// Refits one stay while the others remain where they are, and returns whether it did better.
fn Search.settle(edit self, stay: Size) -> Bool {
  if @chart.lodgings[stay].cost <= @ideals[stay] or @is_unwieldy(stay) { return false }
  before = @chart.lift(@season, stay)
  after = fitting.best_fit(@season, @chart, stay, edit @rng)
  is_better = after.cost < before.cost
  @chart.put(@season, stay, if is_better { after } else { before })
  is_better
}

// Returns whether any night could house more.
fn Search.fill_nights(edit self) -> Bool {
  var has_improved = false
  for period in 0..@allowances.size {
    shortfall = filling.shortfall_in(@season, @chart, period)
    if shortfall <= @allowances[period] { continue }
    filling.fill(@season, edit @chart, period, @max_effort)
    @allowances[period] = filling.shortfall_in(@season, @chart, period)
    if @allowances[period] < shortfall { has_improved = true }
  }

  has_improved
}

// Returns whether any stay did better. It makes no more moves, or mending might undo it forever.
fn Search.regroup_all(edit self) -> Bool {
  var has_improved = false
  for stay in 0..@season.stays.size {
    if @regroup(stay) { has_improved = true }
  }

  has_improved
}

fn Search.regroup(edit self, stay: Size) -> Bool {
  if not @may_regroup(stay) { return false }
  before = @chart.lift(@season, stay)
  after = fitting.regroup(@season, @chart, stay, before, edit @rng)
  is_better = after.cost < before.cost
  @chart.put(@season, stay, after)
  is_better
}
