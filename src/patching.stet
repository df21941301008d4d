// Takes out moves by changing a few nights at a time. Refitting whole stays can't do that for a
// long one, since a new fit is nearly sure to be worse somewhere along its length.
part of search

// Each round makes one try at each move. This many in a row may spare nobody.
const max_idle_rounds = 3000

// A leg takes less time to patch than to rework, so patches get more effort.
const patch_effort_factor = 3

// A stay with more legs than this is too long to be refitted whole by a patch.
const max_short_legs = 10

// How many other cabins a patch may clear, and for how many periods on either side of the move.
const max_patch_cabins = 6
const max_patch_margin = 10

// Some or all of a stay's periods.
data Stretch { stay: Size, periods: Periods }

// What some stretches were like before a patch.
data Original { stretches: List<Stretch>, legs: List<List<List<Share>>>, cost: Cost }

// A patch that is just as good is kept, as a rework is.
fn Search.patch_all(edit self, effort: Int) {
  var effort_left = effort * patch_effort_factor, idle_rounds = 0
  while idle_rounds < max_idle_rounds {
    idle_rounds += 1
    for (stay, period) in @sore_spots() {
      if effort_left <= 0 { return }
      swap = if @rng.chance(0.5) { @swap_around(stay, period) } else { none }
      original = swap else @refit_around(stay, period)
      cost = @cost_of(original.stretches.map(stretch => stretch.stay))
      if cost > original.cost {
        @rewrite(original.stretches, original.legs)
      } else if spares_anyone(cost, original.cost) {
        idle_rounds = 0
      }

      effort_left -= original.stretches.sum(stretch => @effort_in(stretch))
    }
  }
}

fn spares_anyone(cost: Cost, before: Cost) -> Bool {
  (cost.disruption, cost.upheaval.upsets) < (before.disruption, before.upheaval.upsets)
}

// Each stay and period at which to start a patch. Some of those with guests unplaced are added,
// since it may upset fewer people to leave out others.
fn Search.sore_spots(edit self) -> List<(Size, Size)> {
  var spots = List<(Size, Size)>()
  for at, stay in @season.stays {
    if not @needs_patches(at) { continue }
    for period in stay.start..stay.periods().end {
      is_short = @chart.unplaced(@season, at, period) > 0
      if @is_sore(at, period) or (is_short and @rng.chance(0.1)) { spots.push((at, period)) }
    }
  }

  spots
}

fn Search.moves_into(self, stay: Size, period: Size) -> List<Move> {
  (before, after) = (@chart.shares(@season, stay, period - 1), @chart.shares(@season, stay, period))
  if before == after { return [] }
  moves.between(before, after, @season.stays[stay].leg_in(period).turnovers)
}

fn Search.effort_in(self, stretch: Stretch) -> Int {
  stay = @season.stays[stretch.stay]
  legs = stay.legs[stretch.periods.first - stay.start..stretch.periods.end - stay.start]
  legs.sum(leg => effort_of(leg, @season.lodge.cabins.size))
}

// Refits the target and some of its neighbors for a few periods.
fn Search.refit_around(edit self, target: Size, period: Size) -> Original {
  window = @window_near(target, period)
  takes_whole = @rng.chance(0.5)
  stretches = @rivals(target, period, window).map(stay => {
    periods = @season.stays[stay].periods()
    is_whole = takes_whole and @season.stays[stay].legs.size <= max_short_legs
    Stretch { stay, periods: if is_whole { periods } else { periods.common(window) } }
  })

  original = @remember(stretches)
  for stretch in stretches { @chart.vacate(@season, stretch.stay, stretch.periods) }
  tastes = patch_tastes_for(@season.mode)
  for stretch in stretches {
    taste = tastes[@rng.below(tastes.size)]
    legs = fitting.fit_stretch(@season, @chart, stretch.stay, stretch.periods, taste, edit @rng)
    @chart.put_from(@season, stretch.stay, stretch.periods.first, legs)
  }

  original
}

// A few periods on either side. Half the time, one side instead runs as far as another of the
// target's moves, since the two may cancel out.
fn Search.window_near(edit self, target: Size, period: Size) -> Periods {
  margin = 1 + @rng.below(1 + @rng.below(max_patch_margin))
  var first = max(period - @rng.below(margin + 1), 0)
  var end = min(period + 1 + @rng.below(margin), @season.calendar.period_count())
  own = @season.stays[target].periods()
  match @rng.below(4) {
    0 => {
      end = period + 1
      while end < own.end and not @stops_at(target, end) { end += 1 }
    }
    1 => {
      first = max(period - 1, own.first)
      while first > own.first and not @stops_at(target, first) { first -= 1 }
    }
    else => {}
  }

  Periods { first, end }
}

fn Search.stops_at(edit self, target: Size, period: Size) -> Bool {
  not @moves_into(target, period).is_empty() and @rng.chance(0.7)
}

// The target, those who have the cabins that it moves between or a few others during the window,
// and perhaps some who have no bed. They come in the order in which to refit them.
fn Search.rivals(edit self, target: Size, period: Size, window: Periods) -> List<Size> {
  var group: List<Size> = [target]
  for cabin in @moves_into(target, period).flat_map(move => [move.from, move.to]) {
    if @rng.chance(0.75) { @add_holders(edit group, cabin, window) }
  }

  for _ in 0..=@rng.below(max_patch_cabins) {
    @add_holders(edit group, @rng.below(@season.lodge.cabins.size), window)
  }

  if @rng.chance(0.5) {
    for stay in @season.stays_in(period) {
      if @chart.unplaced(@season, stay, period) > 0 and @rng.chance(0.5) { group.push_unique(stay) }
    }
  }

  @widen(edit group, window)
  if @rng.chance(0.5) { group.sort() } else { @rng.shuffle(edit group) }
  group
}

fn Search.remember(self, stretches: [Stretch]) -> Original {
  legs = stretches.map(stretch => {
    (start, periods) = (@season.stays[stretch.stay].start, stretch.periods)
    copy @chart.lodgings[stretch.stay].legs[periods.first - start..periods.end - start]
  })

  Original {
    stretches: copy stretches,
    legs,
    cost: @cost_of(stretches.map(stretch => stretch.stay)),
  }
}

fn Search.rewrite(edit self, stretches: [Stretch], legs: [List<List<Share>>]) {
  for stretch in stretches { @chart.vacate(@season, stretch.stay, stretch.periods) }
  for at, stretch in stretches {
    @chart.put_from(@season, stretch.stay, stretch.periods.first, legs[at])
  }
}

// Lets two cabins exchange all their guests, on one side of the target's move and for as long as
// that is easy. This can carry a move a long way, to where it meets another or is not needed.
fn Search.swap_around(edit self, target: Size, period: Size) -> Original? {
  move = try @rng.choice(@moves_into(target, period))
  (start, one, wanted) = if @rng.chance(0.5) {
    (period, move.to, move.from)
  } else {
    (period - 1, move.from, move.to)
  }

  other = if @rng.chance(0.3) { wanted } else { @rng.below(@season.lodge.cabins.size) }
  if one == other or not @can_swap(start, one, other) { return none }

  window = Periods {
    first: @last_to_swap(start, -1, one, other),
    end: @last_to_swap(start, 1, one, other) + 1,
  }

  var group = List<Size>()
  for cabin in [one, other] { @add_holders(edit group, cabin, window) }
  original = @remember(group.map(stay => {
    Stretch { stay, periods: @season.stays[stay].periods().common(window) }
  }))

  @rewrite(
    original.stretches,
    original.legs.map(legs => legs.map(shares => swapped(shares, one, other))),
  )
  original
}

fn swapped(shares: [Share], one: Size, other: Size) -> List<Share> {
  var found = copy shares
  for edit share in found {
    if share.cabin == one { share.cabin = other } else if share.cabin == other { share.cabin = one }
  }

  found.sorted_by(share => share.cabin)
}

// Goes back or forward until both cabins change hands, or sometimes until just one does.
fn Search.last_to_swap(edit self, start: Size, step: Int, one: Size, other: Size) -> Size {
  var last = start
  while @can_swap(last + step, one, other) {
    stayers = [one, other].count(cabin => {
      @chart.holder(last, cabin) is some(stay) and @chart.holder(last + step, cabin) == stay
    })

    if stayers == 0 or (stayers == 1 and @rng.chance(0.3)) { break }
    last += step
  }

  last
}

fn Search.can_swap(self, period: Int, one: Size, other: Size) -> Bool {
  0 <= period < @season.calendar.period_count()
    and @can_hand_over(period, one, other)
    and @can_hand_over(period, other, one)
}

// Whether a cabin is open and unpromised, and any guests in it could have another.
fn Search.can_hand_over(self, period: Size, from: Size, to: Size) -> Bool {
  if @season.availability.status(period, from) is not :open { return false }
  stay = @chart.holder(period, from) else return true
  inside = @chart.shares(@season, stay, period).filter(share => share.cabin == from)
  leg = @season.stays[stay].leg_in(period)
  @season.lodge.cabins[to].beds.can_sleep(dividing.headcount(inside))
    and inside.all(share => @season.suits(leg.group_of(share.strand), to))
}
