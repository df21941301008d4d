// Fits one stay into the gaps in the chart, a leg at a time. On each leg it houses as many guests
// as the free cabins can, unless it's told to hold back. Its taste decides which cabins it takes.
part refitting, regrouping

import random { Rng }
import ./beds { Guests }
import ./calendar { Periods }
import ./chart { Chart }
import ./costing { Lodging }
import ./costs { Cost }
import ./dividing { Share, has_cabin }
import ./jobs { Job, Task }
import ./moves
import ./owing { Owed }
import ./rooming
import ./season { Season }
import ./seating { Household }
import ./stays { Group, Leg }
import ./suiting
import ./troubles
import ./wards { Ward }

// The first three columns are what counts when cabins are compared. They are weighed from left to
// right, and chance settles a tie. A stay that holds back leaves some cabins that it needs, which
// another party may be able to fill better. A loyal one goes back to where the previous import
// had it, on each leg where that houses as many.
pub table Taste | staying_put: Bool | one_cabin: Bool | economy: Bool | holds_back: Bool {
  thrifty       | true              | false           | true          | false
  roomy         | true              | true            | true          | false
  careless      | true              | false           | false         | false
  humble        | false             | false           | true          | false
  restless      | false             | false           | false         | false
  loyal         | true              | false           | true          | false
  modest        | false             | false           | false         | true
}

// Returns the best of the sensible fits. The stay has to be off the chart.
pub fn best_fit(season: Season, chart: Chart, stay: Size, edit rng: Rng) -> Lodging {
  past = season.past_of(stay) else return best_new_fit(season, chart, stay, edit rng)
  loyal = fit(season, chart, stay, :loyal, edit rng)
  if loyal.cost.shortfall.unplaced == 0
      and loyal.cost.drift.differences == 0
      and not past.must_change {
    return loyal
  }

  other = best_new_fit(season, chart, stay, edit rng)
  if other.cost < loyal.cost { other } else { loyal }
}

fn best_new_fit(season: Season, chart: Chart, stay: Size, edit rng: Rng) -> Lodging {
  thrifty = fit(season, chart, stay, :thrifty, edit rng)
  if thrifty.cost.upheaval.upsets == 0 { return thrifty }
  roomy = fit(season, chart, stay, :roomy, edit rng)
  if roomy.cost < thrifty.cost { roomy } else { thrifty }
}

pub fn fit(season: Season, chart: Chart, stay: Size, taste: Taste, edit rng: Rng) -> Lodging {
  periods = season.stays[stay].periods()
  lodging = Lodging(season, stay, fit_stretch(season, chart, stay, periods, taste, edit rng))
  other = if taste is not :loyal {
    family_fit(season, chart, stay, lodging, taste, edit rng)
  } else if lodging.cost.drift.differences > 0 or lodging.cost.shortfall.unplaced > 0 {
    steady_fit(season, chart, stay, edit rng)
  } else {
    none
  }

  if other is some(better) and better.cost < lodging.cost { better } else { lodging }
}

// Returns new legs for some periods that the stay has vacated, to go between its others.
pub fn fit_stretch(
  season: Season,
  chart: Chart,
  stay: Size,
  stretch: Periods,
  taste: Taste,
  edit rng: Rng,
) -> List<List<Share>> {
  start = season.stays[stay].start
  fitter = Fitter(season, chart, stay, taste, stretch.end - start)
  var legs = List<List<Share>>()
  for period in stretch.first..stretch.end {
    before = if legs.last() is some(last) {
      last[..]
    } else {
      chart.shares(season, stay, period - 1)
    }

    shares = fitter.fit_leg(period - start, before, edit rng)
    legs.push(shares)
  }

  legs
}

// The stay's legs from `end` on are to remain as they are.
type Fitter {
  season: read Season,
  chart: read Chart,
  stay: Size,
  taste: Taste,
  end: Size,
  legs: [Leg],
  scope: Scope = :whole_stay,
}

// Whom a fitter houses. For a job's loose rooms, its `legs` have only the guests who aren't
// settled, and so none who are in promised cabins.
type Scope = whole_stay | loose_rooms(read Job)

fn Fitter.new(season: Season, chart: Chart, stay: Size, taste: Taste, end: Size) -> Fitter {
  Fitter { season, chart, stay, taste, end, legs: season.stays[stay].legs }
}

// One group of the stay, by the position of its leg and its own position there.
data Slot { leg: Size, group: Size }

fn Fitter.group(self, slot: Slot) -> read Group { @legs[slot.leg].groups[slot.group] }

fn Fitter.promised(self, slot: Slot) -> [Size] {
  match @scope {
    :whole_stay => @season.promised_cabins(@stay, slot.leg)[slot.group]
    :loose_rooms(_) => []
  }
}

fn Fitter.is_free(self, slot: Slot, cabin: Size) -> Bool {
  if not @chart.is_free(@season, @season.stays[@stay].start + slot.leg, cabin) { return false }
  :loose_rooms(job) = @scope else return true
  is_reserved =
    job.reserved is some(kept) and kept.cabin == cabin and kept.strand != @group(slot).strand
  not is_reserved and not has_cabin(job.tasks[slot.leg].settled, cabin)
}

// Such a group takes no other cabin, even to spare some of its guests a move.
fn Fitter.fits_as_promised(self, slot: Slot) -> Bool {
  (guests, promised) = (@group(slot).guests, @promised(slot))
  not promised.is_empty() and dividing.housed_in(@season.lodge.cabins, guests, promised) == guests
}

fn Fitter.fit_leg(self, at: Size, before: [Share], edit rng: Rng) -> List<Share> {
  if @taste is not :loyal { return @fit_afresh(at, before, edit rng) }
  past = @season.past_of(@stay) else panic("a first run has nothing to be loyal to")
  (kept, period) = (past.legs[at].kept[..], @season.stays[@stay].start + at)
  if kept.any(share => @chart.holder(period, share.cabin) is not none) {
    return @fit_afresh(at, before, edit rng)
  }

  shortfall = stays.shortfall_of(@legs[at].groups, kept)
  if shortfall.unplaced == 0 { return copy kept }
  fresh = @fit_afresh(at, before, edit rng)
  if stays.shortfall_of(@legs[at].groups, fresh) < shortfall { fresh } else { copy kept }
}

// Where any previous import has the group on this leg, or else on the next for which it has a row.
fn Fitter.usual_shares(self, slot: Slot) -> List<Share> {
  past = @season.past_of(@stay) else return []
  strand = @group(slot).strand
  leg = past.legs[slot.leg..].first_where(leg => leg.standing.any(share => share.strand == strand))
    else return []
  leg.standing.filter(share => share.strand == strand)
}

fn Fitter.fit_afresh(self, at: Size, before: [Share], edit rng: Rng) -> List<Share> {
  leg = @legs[at]
  if leg.groups is [only] and only.has_adults() {
    return @fit_group(Slot { leg: at, group: 0 }, before, [], edit rng)
  }

  shares = @fit_hosts(at, before, edit rng)
  if leg.lone_children() == 0 { return shares.sorted_by(share => share.cabin) }
  @add_children(at, shares, before, edit rng)
}

// Groups that gain guests go last, and so can take over the cabins that the others give up.
fn Fitter.fit_hosts(self, at: Size, before: [Share], edit rng: Rng) -> List<Share> {
  leg = @legs[at]
  var hosts = leg.hosts(), shares = List<Share>()
  rng.shuffle(edit hosts)
  hosts.sort_by(host => leg.gains_guests(leg.groups[host].strand))
  for host in hosts {
    shares.append(@fit_group(Slot { leg: at, group: host }, before, shares, edit rng))
  }

  shares
}

// Finds beds for the children who were booked alone, with more or larger cabins if they need them.
fn Fitter.add_children(
  self,
  at: Size,
  taken: [Share],
  before: [Share],
  edit rng: Rng,
) -> List<Share> {
  home = @season.household(@stay, at)
  var rooms = rooming.fillable(home, rooming.rooms_of(home, taken))
  if not rooming.houses_all(home, rooms) {
    offers = List.filled_by(home.groups.size, group => {
      @options(Slot { leg: at, group }, before, [], edit rng)
    })

    rooms = rooming.enlarge(home, rooms, offers)
  }

  rooming.seat(home, rooms, before)
}

// The cabins that a group may take, in the order of the fitter's taste.
fn Fitter.options(self, slot: Slot, before: [Share], taken: [Share], edit rng: Rng) -> List<Size> {
  (adults, category) = (@group(slot).guests.adults, @group(slot).category)
  if adults == 0 { return [] }
  var options = List<Size>()
  for cabin in @season.cabins_for(category) {
    if @is_free(slot, cabin) and not has_cabin(taken, cabin) { options.push(cabin) }
  }

  (largest, usual) = (@largest_from(slot), @usual_shares(slot))
  options.sort_by(cabin => @preference(slot, cabin, before, usual, largest, edit rng))
  if @taste.holds_back { options.truncate(rng.below(adults + 1)) }
  options
}

// `taken` is what the leg's other groups have been given so far.
fn Fitter.fit_group(
  self,
  slot: Slot,
  before: [Share],
  taken: [Share],
  edit rng: Rng,
) -> List<Share> {
  if @fits_as_promised(slot) { return @divide(slot, @promised(slot), before) }

  (cabins, leg, group) = (@season.lodge.cabins[..], @legs[slot.leg], @group(slot))
  own = before.filter(share => share.strand == group.strand)
  if @taste.staying_put and @can_carry_on(slot, own, taken) { return own }

  options = @options(slot, before, taken, edit rng)
  var chosen = dividing.choose(cabins, group.guests, @promised(slot), options)
  var shares = @divide(slot, chosen, before)

  // A cabin that's no longer needed is still kept if that spares its guests a move.
  for share in before {
    if chosen.has(share.cabin) or not options.has(share.cabin) { continue }
    if not @could_join(slot, share) { continue }
    wider = chosen + [share.cabin]
    housed = dividing.housed_in(cabins, group.guests, wider) else continue
    kept = @divide(slot, wider, before)
    spares_a_move = count_moves(leg, before, taken, kept) < count_moves(leg, before, taken, shares)
    if spares_a_move and housed.total() == dividing.headcount(shares).total() {
      chosen = wider
      shares = kept
    }
  }

  shares
}

fn count_moves(leg: Leg, before: [Share], taken: [Share], shares: [Share]) -> Size {
  moves.between(before, taken + shares, leg.turnovers).size
}

fn Fitter.divide(self, slot: Slot, chosen: [Size], before: [Share]) -> List<Share> {
  group = @group(slot)
  usual = if before.is_empty() { @usual_shares(slot) } else { [] }
  pattern = if before.is_empty() { usual[..] } else { before }
  var shares = dividing.divide(
    @season.lodge.cabins,
    group.guests,
    chosen,
    pattern,
    group.owed,
    fills_new: @season.mode is not :first_run,
  )
  for edit share in shares { share.strand = group.strand }
  shares
}

// Whether the guests who had this share last night may be in the slot's group now.
fn Fitter.could_join(self, slot: Slot, share: Share) -> Bool {
  (leg, strand) = (@legs[slot.leg], @group(slot).strand)
  share.strand == strand or (leg.gains_guests(strand) and leg.loses_guests(share.strand))
}

// The most guests that the group's strand will have, with its part of any children booked alone.
fn Fitter.largest_from(self, slot: Slot) -> Guests {
  var largest = Guests {}
  for leg in @legs[slot.leg..@end] {
    index = leg.find(@group(slot).strand) else break
    var guests = leg.groups[index].guests
    if not guests.has_adults() { break }
    if leg.groups.size > 1 {
      guests.children += leg.lone_children().ceil_div(leg.groups.count(group => group.has_adults()))
    }

    if guests.total() > largest.total() { largest = guests }
  }

  largest
}

// Whether last night's arrangement houses the whole group on this leg too, and keeps its promises.
fn Fitter.can_carry_on(self, slot: Slot, own: [Share], taken: [Share]) -> Bool {
  promised = @promised(slot)
  dividing.headcount(own) == @group(slot).guests
    and own.all(share => promised.has(share.cabin) or @is_option(slot, share.cabin))
    and own.all(share => not has_cabin(taken, share.cabin))
    and promised.all(cabin => has_cabin(own, cabin))
}

fn Fitter.is_option(self, slot: Slot, cabin: Size) -> Bool {
  @is_free(slot, cabin) and suiting.suits_adults(@season.lodge, @group(slot).category, cabin)
}

// Cabins are offered from the least of these up. A field stays at its default unless the taste has
// the column that its comment begins with.
data Preference {
  distance: Int = 0,           // staying_put: how far it is from being theirs already
  minus_reach: Int = 0,        // staying_put: the longer they could keep it, the better
  divides_them: Bool = false,  // one_cabin
  is_unusual: Bool = false,    // staying_put: no previous import has them there
  upgrade_steps: Int = 0,      // economy
  is_too_small: Bool = false,  // economy
  misfit: Int = 0,             // economy: the smallest that sleeps everyone, or else the largest
  loose_ends: Int = 0,         // economy
  chance: Int,
}

Preference is Ordered

// `largest` is the most guests that the group will have.
fn Fitter.preference(
  self,
  slot: Slot,
  cabin: Size,
  before: [Share],
  usual: [Share],
  largest: Guests,
  edit rng: Rng,
) -> Preference {
  var key = Preference { chance: rng.below(1 << 30) }
  layout = @season.lodge.cabins[cabin].beds
  sleeps_all = layout.can_sleep(largest)
  if @taste.staying_put {
    key.distance = @distance(slot, cabin, before)
    key.minus_reach = -@reach(slot, cabin)
    key.is_unusual = not has_cabin(usual, cabin)
  }

  if @taste.one_cabin { key.divides_them = not sleeps_all }
  if @taste.economy {
    key.upgrade_steps =
      @season.upgrade_steps(@group(slot).category, cabin) else panic("an option is suitable")
    key.is_too_small = not sleeps_all
    key.misfit = if sleeps_all { layout.places } else { -layout.places }
    key.loose_ends = @loose_ends(slot.leg, cabin)
  }

  key
}

// A cabin that the group's guests are in comes first, and one that another group may want to keep
// comes last.
fn Fitter.distance(self, slot: Slot, cabin: Size, before: [Share]) -> Int {
  share = before.first_where(share => share.cabin == cabin and share.is_hosts()) else return 1
  if @could_join(slot, share) { return 0 }
  if @legs[slot.leg].find(share.strand) is none { 1 } else { 2 }
}

// For how many legs, from this one on, guests could remain in the cabin.
fn Fitter.reach(self, slot: Slot, cabin: Size) -> Size {
  if not @is_useful(slot, cabin) { return 0 }
  var last = slot
  while @successor(last, cabin) is some(next) { last = next }
  last.leg + 1 - slot.leg
}

// The group in which a slot's guests could keep the cabin for one more leg.
fn Fitter.successor(self, slot: Slot, cabin: Size) -> Slot? {
  (at, strand) = (slot.leg + 1, @group(slot).strand)
  leg = try @legs.get(at)
  if leg.find(strand) is some(group) and @is_useful(Slot { leg: at, group }, cabin) {
    return Slot { leg: at, group }
  }

  if not leg.loses_guests(strand) { return none }
  for group, heir in leg.groups {
    if leg.gains_guests(heir.strand) and @is_useful(Slot { leg: at, group }, cabin) {
      return Slot { leg: at, group }
    }
  }

  none
}

fn Fitter.is_useful(self, slot: Slot, cabin: Size) -> Bool {
  // After a stretch, all that counts is whether the guests would go on in the same cabin.
  if slot.leg >= @end {
    return slot.leg == @end and @chart.holder(@season.stays[@stay].start + @end, cabin) == @stay
  }

  if @promised(slot).has(cabin) { return true }
  (guests, strand) = (@group(slot).guests, @group(slot).strand)

  // With none left to fit, the strand's guests could go on into a cabin that it has settled.
  if guests.total() == 0 and @scope is :loose_rooms(job) {
    return job.tasks[slot.leg].settled.any(own => own.cabin == cabin and own.strand == strand)
  }

  @is_option(slot, cabin)
    and (guests.adults > 1 or @season.lodge.cabins[cabin].beds.can_sleep(guests))
    and not @fits_as_promised(slot)
}

// Counts the gaps that taking this cabin would leave, before this leg and after the stay. With
// fewer of them, longer runs stay free for others.
fn Fitter.loose_ends(self, at: Size, cabin: Size) -> Int {
  periods = @season.stays[@stay].periods()
  [periods.first + at - 1, periods.end].count(period => {
    0 <= period < @season.calendar.period_count() and @chart.is_free(@season, period, cabin)
  })
}
