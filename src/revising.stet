// The search when there is a previous import. It starts from that import's chart, and only works
// outward from the stays that something has happened to.
part of search

// A few changes get this much effort, and many get up to what a first run would.
const revision_base_effort = 50_000
const effort_per_change = 20_000

const tries_if_changed = 1000

// Revises the previous chart, and takes any beds that the next run would find, so that such a run
// has nothing left to do. Then it sees to any new children.
fn arrange_again(season: Season, max_effort: Int) -> Chart {
  var search = Search(season, max_effort)
  search.revise()
  search.forestall()
  search.reunite() else take search.chart
}

// This may leave a bed that a run on its own import would find.
pub fn revise_once(season: Season, max_effort: Int) -> Chart {
  var search = Search(season, max_effort)
  search.revise()
  take search.chart
}

// Puts everyone where they were, finds beds for those who have none, and undoes what it can of the
// upset that this makes.
fn Search.revise(edit self) {
  for stay in 0..@season.stays.size {
    @chart.put(@season, stay, Lodging(@season, stay, @past_of(stay).legs.map(leg => leg.kept)))
  }

  for stay in 0..@season.stays.size { @take_in(stay) }
  @soothe()
  if @season.calendar.period_count() == 1 {
    @search_only_night()
  } else if @fill_nights() {
    @soothe()
  }

  // From here on nothing goes back to how it was, since that could bring back a needless move.
  if @mend_all() {
    for stay in 0..@season.stays.size { @settle_mended(stay) }
  }

  @close(:revision)
}

// A longer season relies on this for any night that can't be solved exactly.
fn Search.search_only_night(edit self) {
  @allowances[0] = filling.shortfall_in(@season, @chart, 0)
  if not filling.may_house_more(@season, @chart, 0) { return }
  if filling.is_left_as_it_was(@season, @chart, 0, @max_effort) { return }
  filling.fill(@season, edit @chart, 0, @max_effort)
  if filling.may_house_more(@season, @chart, 0) {
    @improve(:beds, effort_for(@season, @max_effort) / draft_share)
  }

  @soothe()
}

// Houses anyone more that a run on this chart's own import would.
fn Search.forestall(edit self) {
  while @forestall_all() { @close(:forestalling) }
}

// Returns whether any night could house more.
fn Search.forestall_all(edit self) -> Bool {
  var has_improved = false
  for period in 0..@season.calendar.period_count() {
    if filling.forestall(@season, edit @chart, period, @max_effort) { has_improved = true }
  }

  has_improved
}

fn Search.past_of(self, stay: Size) -> read Past {
  @season.past_of(stay) else panic("a revision has a previous import")
}

// Whether the stay isn't just as the previous import had it. Only such stays are worked on, so a
// lucky try can't change a plan that nothing has happened to.
fn Search.is_disturbed(self, stay: Size) -> Bool {
  cost = @chart.lodgings[stay].cost
  cost.drift.differences > 0 or cost.disruption.new_upsets > 0 or @past_of(stay).must_change
}

// Gives free cabins to any of the stay's guests who have no bed.
fn Search.take_in(edit self, stay: Size) {
  if @chart.lodgings[stay].cost.shortfall.unplaced > 0 {
    before = @chart.lift(@season, stay)
    @chart.put(@season, stay, mending.house_more(@season, @chart, stay, before))
  }

  if @is_disturbed(stay) { _ = @settle(stay) }
  _ = @regroup(stay)
}

// Takes out new moves, and puts parties back where they were.
fn Search.soothe(edit self) {
  stays = List.filled_by(@season.stays.size, stay => Size(stay))
  effort = @effort_for_changes(stays.count(stay => @is_disturbed(stay)))
  @is_crowded = List.filled(stays.size, false)
  for period in 0..@season.calendar.period_count() {
    if filling.shortfall_in(@season, @chart, period).unplaced == 0 { continue }
    for stay in @season.stays_in(period) { @is_crowded[stay] = true }
  }

  @improve(:changes, effort)
  if stays.any(
    stay => @is_disturbed(stay)
      and (@chart.lodgings[stay].cost.disruption.new_upsets > 0 or @is_long(stay))
  ) {
    @patch_all(effort)
  }
}

fn Search.effort_for_changes(self, count: Size) -> Int {
  min(revision_base_effort + effort_per_change * count, effort_for(@season, @max_effort))
}

fn Search.is_long(self, stay: Size) -> Bool { @season.stays[stay].legs.size > max_rework_legs }

fn Search.tries_for_change(self, stay: Size) -> Int {
  if not @is_disturbed(stay) or @is_long(stay) { return 0 }
  (cost, ideal) = (@chart.lodgings[stay].cost, @ideals[stay])
  if cost <= ideal {
    // Its bed might still do more good to someone else.
    return if @is_crowded[stay] { tries_if_upgraded } else { 0 }
  }

  if cost.disruption.new_upsets > 0 or cost.shortfall.unplaced > ideal.shortfall.unplaced {
    tries_if_upset
  } else {
    tries_if_changed
  }
}

// Those who are now in the cabins that the stay had.
fn Search.add_usurpers(self, edit group: List<Size>, stay: Size, window: Periods) {
  start = @season.stays[stay].start
  for period in max(window.first, start)..min(window.end, @season.stays[stay].periods().end) {
    for share in @past_of(stay).legs[period - start].kept {
      if @chart.holder(period, share.cabin) is some(holder) { group.push_unique(holder) }
    }
  }
}

// Follows a chain of displaced stays for a while, since it may only be undone all at once.
fn Search.add_chain(edit self, edit group: List<Size>, window: Periods) {
  var at = 0
  while at < group.size {
    if @rng.chance(0.7) { @add_usurpers(edit group, group[at], window) }
    at += 1
  }
}

// Whether the stay has a new move here, or parts from its past.
fn Search.is_freshly_sore(self, stay: Size, period: Size) -> Bool {
  at = period - @season.stays[stay].start
  (past, legs) = (@past_of(stay).legs[..], @chart.lodgings[stay].legs[..])
  @moves_into(stay, period).any(move => not past[at].moves.has((move.from, move.to)))
    or (legs[at] != past[at].standing and (at == 0 or legs[at - 1] == past[at - 1].standing))
}

// Sparing an old move may leave a party in more cabins than it needs.
fn Search.settle_mended(edit self, stay: Size) {
  if not @is_disturbed(stay) or @is_unwieldy(stay) { return }
  var best = @chart.lift(@season, stay)
  for taste in [Taste.thrifty, :roomy] {
    other = fitting.fit(@season, @chart, stay, taste, edit @rng)
    if other.cost < best.cost and other.cost.upheaval.upsets <= best.cost.upheaval.upsets {
      best = other
    }
  }

  @chart.put(@season, stay, best)
}

// A party with several stays counts once, and has changed if any of them has.
fn Search.count_changed_parties(self, group: [Size]) -> Int {
  parties = Set.of(group.map(stay => @season.stays[stay].party))
  parties.count(party => {
    @season.stays_of(party).any(stay => @chart.lodgings[stay].cost.disruption.changed_parties > 0)
  })
}
