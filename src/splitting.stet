// Works out whose children a previous row has. It gives only their number, though they may be from
// several bookings if some were booked alone. A wrong guess would make a sound plan look overfull,
// or show moves that nobody makes. So guesses are revised by annealing, one child at a time.
import random { Rng }
import ./beds { Guests }
import ./dividing { Share }
import ./moves
import ./stays { Stay }
import ./tenancies { Tenancy }

// Each round tries one shift in each tenancy that is in doubt. Each cooling starts hot again.
const rounds_per_cooling = 200
const min_coolings = 3
const max_coolings = 10  // Faults may remain if the bookings have changed.
const start_heat = 3.0
const fault_weight = 2

// `faults` are what no import of ours would have. It's compared field by field.
data Doubt { faults: Int = 0, moves: Int = 0, moved_guests: Int = 0 }

Doubt is Ordered

fn Doubt.weight(self) -> Int { fault_weight * @faults + @moves }

fn Doubt.replacing(self, before: Doubt, after: Doubt) -> Doubt {
  Doubt {
    faults: @faults - before.faults + after.faults,
    moves: @moves - before.moves + after.moves,
    moved_guests: @moved_guests - before.moved_guests + after.moved_guests,
  }
}

type Splitter {
  stay: read Stay,
  tenancies: [Tenancy],
  counts: List<List<Size>> = [],  // the children of each tenancy's strands
  legs: List<List<Share>>,
}

// Returns where the tenancies have the stay's guests on each of its legs.
pub fn legs_of(stay: Stay, own: [Tenancy]) -> List<List<Share>> {
  var splitter = Splitter { stay, tenancies: own, legs: List.filled(stay.legs.size, List<Share>()) }
  for at, tenancy in own {
    splitter.counts.push(first_guess(stay, splitter.legs, tenancy))
    splitter.write(at)
  }

  doubtful = List
    .filled_by(own.size, at => Size(at))
    .filter(at => { 1 < own[at].strands.size <= own[at].guests.children })

  if doubtful.is_empty() { take splitter.legs } else { splitter.anneal(doubtful) }
}

// How many children each of the tenancy's strands has in it. One for children alone is only named
// if it has some there, and the rest go by which has most to spare.
fn first_guess(stay: Stay, legs: [List<Share>], tenancy: Tenancy) -> List<Size> {
  at = tenancy.periods.first - stay.start
  spare = tenancy.strands.map(strand => {
    stay.legs[at].group_of(strand).guests.children
      - dividing.headcount_of(legs[at], strand).children
  })

  var counts = List.filled(spare.size, Size(0))
  for _ in 0..tenancy.guests.children {
    next = List.filled_by(spare.size, index => index).max_by(index => {
      (index > 0 and counts[index] == 0, spare[index] - counts[index])
    }) else panic("a tenancy has a strand")

    counts[next] += 1
  }

  counts
}

// Puts a tenancy's guests on its legs, as they are now counted.
fn Splitter.write(edit self, at: Size) {
  tenancy = @tenancies[at]
  for edit shares in @legs[tenancy.periods.first - @stay.start..tenancy.periods.end - @stay.start] {
    shares.retain(share => share.cabin != tenancy.cabin)
    for index, strand in tenancy.strands {
      guests = Guests {
        adults: if index == 0 { tenancy.guests.adults } else { 0 },
        children: @counts[at][index],
      }

      if guests.total() > 0 { shares.push(Share { cabin: tenancy.cabin, guests, strand }) }
    }

    shares.sort_by(share => (share.cabin, share.strand))
  }
}

// Returns the least doubtful legs that it comes across.
fn Splitter.anneal(edit self, doubtful: [Size]) -> List<List<Share>> {
  var rng = random.new(1), doubt = @doubt_in(0, @legs.size)
  var best = copy @legs, least = doubt
  for cooling in 1..=max_coolings {
    for round in 0..rounds_per_cooling {
      heat = start_heat * F64(rounds_per_cooling - round) / F64(rounds_per_cooling)
      for at in doubtful {
        if least == Doubt {} { return best }
        @try_shift(at, heat, edit doubt, edit rng)
        if doubt < least {
          least = doubt
          best = @legs
        }
      }
    }

    if least.faults == 0 and cooling >= min_coolings { break }
  }

  best
}

// Takes one of a tenancy's children to be from another of its bookings, and may keep that.
fn Splitter.try_shift(edit self, at: Size, heat: F64, edit doubt: Doubt, edit rng: Rng) {
  (from, to) = (rng.below(@counts[at].size), rng.below(@counts[at].size))
  if from == to or @counts[at][from] <= min(from, 1) { return }
  before = @doubt_around(@tenancies[at])
  @shift(at, from, to)
  after = @doubt_around(@tenancies[at])
  if rng.float() < (F64(before.weight() - after.weight()) / heat).exp() {
    doubt = doubt.replacing(before, after)
  } else {
    @shift(at, to, from)
  }
}

fn Splitter.shift(edit self, at: Size, from: Size, to: Size) {
  @counts[at][from] -= 1
  @counts[at][to] += 1
  @write(at)
}

// All of the doubt that the tenancy's split can affect.
fn Splitter.doubt_around(self, tenancy: Tenancy) -> Doubt {
  @doubt_in(tenancy.periods.first - @stay.start, tenancy.periods.end - @stay.start)
}

// The doubt on these legs, and where they begin and end.
fn Splitter.doubt_in(self, first: Size, end: Size) -> Doubt {
  var faults = 0
  for at in first..end {
    for group in @stay.legs[at].groups {
      housed = dividing.headcount_of(@legs[at], group.strand)
      left = group.guests.children - housed.children
      if left < 0 or housed.adults >= group.guests.adults > 0 { faults += left.abs() }
    }
  }

  // A row only ends if its guests change.
  faults += @tenancies.count(tenancy => {
    at = tenancy.periods.first - @stay.start
    max(first, 1) <= at <= end
      and @shares_in(at - 1, tenancy.cabin) == @shares_in(at, tenancy.cabin)
  })

  var doubt = Doubt { faults }
  for at in max(first, 1)..min(end + 1, @legs.size) {
    if @legs[at - 1] == @legs[at] { continue }
    made = moves.between(@legs[at - 1], @legs[at], @stay.legs[at].turnovers)
    doubt.moves += made.size
    doubt.moved_guests += made.sum(move => move.guests.total())
  }

  doubt
}

fn Splitter.shares_in(self, at: Size, cabin: Size) -> List<Share> {
  @legs[at].filter(share => share.cabin == cabin)
}
