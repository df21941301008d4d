// Fits one stay into the gaps in the chart, a leg at a time. On each leg it houses as many guests
// as the free cabins can, unless it's told to hold back. Its taste decides which cabins it takes.
import random { Rng }
import ./beds { Guests }
import ./chart { Chart, Lodging }
import ./dividing { Share }
import ./moves
import ./season { Season }

// The first three columns are what counts when cabins are compared. They are weighed from left to
// right, and chance settles a tie. A stay that holds back leaves some cabins that it needs, which
// another party may be able to fill better.
pub table Taste | staying_put: Bool | one_cabin: Bool | economy: Bool | holds_back: Bool {
  thrifty       | true              | false           | true          | false
  roomy         | true              | true            | true          | false
  careless      | true              | false           | false         | false
  humble        | false             | false           | true          | false
  restless      | false             | false           | false         | false
  modest        | false             | false           | false         | true
}

// Returns the better of the two sensible fits. The stay has to be off the chart.
pub fn best_fit(season: Season, chart: Chart, stay: Size, edit rng: Rng) -> Lodging {
  thrifty = fit(season, chart, stay, :thrifty, edit rng)
  if thrifty.cost.upsets == 0 { return thrifty }
  roomy = fit(season, chart, stay, :roomy, edit rng)
  if roomy.cost < thrifty.cost { roomy } else { thrifty }
}

pub fn fit(season: Season, chart: Chart, stay: Size, taste: Taste, edit rng: Rng) -> Lodging {
  fitter = Fitter { season, chart, stay, taste }
  var legs = List<List<Share>>()
  for at in 0..season.stays[stay].legs.size {
    shares = fitter.fit_leg(at, if at > 0 { legs[at - 1][..] } else { [] }, edit rng)
    legs.push(shares)
  }

  Lodging(season, stay, legs)
}

type Fitter { season: read Season, chart: read Chart, stay: Size, taste: Taste }

fn Fitter.guests(self, at: Size) -> Guests { @season.stays[@stay].legs[at].guests }

fn Fitter.fit_leg(self, at: Size, before: [Share], edit rng: Rng) -> List<Share> {
  if @taste.staying_put and @can_carry_on(at, before) { return copy before }

  (cabins, guests) = (@season.lodge.cabins[..], @guests(at))
  largest = @season.stays[@stay].legs[at..].max_by(leg => leg.guests.total())?.guests else guests
  var options = List<Size>()
  for cabin in 0..cabins.size {
    if @is_option(at, cabin) { options.push(cabin) }
  }

  options.sort_by(cabin => @preference(at, cabin, before, largest, edit rng))
  if @taste.holds_back { options.truncate(rng.below(guests.adults + 1)) }
  var chosen = dividing.choose(cabins, guests, @season.promised_cabins(@stay, at), options)
  var shares = dividing.divide(cabins, guests, chosen, before)

  // A cabin that's no longer needed is still kept if that spares its guests a move.
  for share in before {
    if chosen.has(share.cabin) or not options.has(share.cabin) { continue }
    wider = chosen + [share.cabin]
    housed = dividing.housed_in(cabins, guests, wider) else continue
    kept = dividing.divide(cabins, guests, wider, before)
    spares_a_move =
      moves.between(before, kept).moves.size < moves.between(before, shares).moves.size
    if spares_a_move and housed.total() == dividing.headcount(shares).total() {
      chosen = wider
      shares = kept
    }
  }

  shares
}

// Whether last night's arrangement houses everyone on this leg too, and keeps its promises.
fn Fitter.can_carry_on(self, at: Size, before: [Share]) -> Bool {
  promised = @season.promised_cabins(@stay, at)
  dividing.headcount(before) == @guests(at)
    and before.all(share => promised.has(share.cabin) or @is_option(at, share.cabin))
    and promised.all(cabin => before.any(share => share.cabin == cabin))
}

fn Fitter.is_option(self, at: Size, cabin: Size) -> Bool {
  stay = @season.stays[@stay]
  @chart.is_free(@season, stay.start + at, cabin)
    and @season.upgrade_steps(stay.legs[at].category, cabin) is not none
}

// Cabins with lower keys are offered first. `largest` is the most guests that the stay will have.
fn Fitter.preference(
  self,
  at: Size,
  cabin: Size,
  before: [Share],
  largest: Guests,
  edit rng: Rng,
) -> [Int; 8] {
  var key = [0, 0, 0, 0, 0, 0, 0, rng.below(1 << 30)]
  layout = @season.lodge.cabins[cabin].beds
  sleeps_all = layout.can_sleep(largest)
  if @taste.staying_put {
    key[0] = if before.any(share => share.cabin == cabin) { 0 } else { 1 }
    key[1] = -@reach(at, cabin)
  }

  if @taste.one_cabin and not sleeps_all { key[2] = 1 }
  if @taste.economy {
    key[3] = @season.upgrade_steps(@season.stays[@stay].legs[at].category, cabin)
      else panic("an option is suitable")

    // The smallest cabin that sleeps everyone, or else the largest.
    key[4] = if sleeps_all { 0 } else { 1 }
    key[5] = if sleeps_all { layout.places } else { -layout.places }
    key[6] = @loose_ends(at, cabin)
  }

  key
}

// For how many legs, from this one on, guests could remain in the cabin.
fn Fitter.reach(self, at: Size, cabin: Size) -> Size {
  var end = at
  while end < @season.stays[@stay].legs.size and @is_useful(end, cabin) { end += 1 }
  end - at
}

fn Fitter.is_useful(self, at: Size, cabin: Size) -> Bool {
  (cabins, guests) = (@season.lodge.cabins[..], @guests(at))
  promised = @season.promised_cabins(@stay, at)
  if promised.has(cabin) { return true }
  @is_option(at, cabin)
    and (guests.adults > 1 or cabins[cabin].beds.can_sleep(guests))
    and (promised.is_empty() or dividing.housed_in(cabins, guests, promised) != guests)
}

// Counts the gaps that taking this cabin would leave, before this leg and after the stay. With
// fewer of them, longer runs stay free for others.
fn Fitter.loose_ends(self, at: Size, cabin: Size) -> Int {
  periods = @season.stays[@stay].periods()
  [periods.first + at - 1, periods.end].count(period => {
    0 <= period < @season.calendar.period_count() and @chart.is_free(@season, period, cabin)
  })
}
