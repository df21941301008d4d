// Judges whole plans for small generated lodges, a night at a time. The model is written from the
// rules in NOTES.md, and calls nothing of the planner's or the audit's.
import csv
import random { Rng }
import time
import ./beds { Guests }
import ./import_file
import ./lodge { Booking, Lodge, Promise }
import ./nights
import ./plan { Plan }
import ./planner
import ./report
import ./samples { book, close, lodge_of, people, span }

const night_count = 4
const layouts: List<Text> = ["single", "double", "double", "double + child bed", "2 bunks"]

fn any_nights(edit rng: Rng) -> nights.Nights {
  first = rng.below(night_count)
  span(first, first + 1 + rng.below(night_count - first))
}

// A lodge with a closure or two, and no bookings yet.
fn any_lodge(edit rng: Rng, cabin_count: Size, kinds: [Text]) -> Lodge {
  var sample = lodge_of(
    List.filled_by(cabin_count, _ => (Size(rng.below(4)), copy kinds[rng.below(kinds.size)]))
  )
  for _ in 0..rng.below(4) {
    dates = any_nights(edit rng)
    close(edit sample, rng.below(cabin_count), dates.first, min(dates.end, dates.first + 2))
  }

  sample
}

fn is_closed(sample: Lodge, cabin: Int, night: Int) -> Bool {
  sample.closures.any(row => row.cabin == cabin and row.nights.first <= night < row.nights.end)
}

fn is_here(booking: Booking, night: Int) -> Bool {
  booking.nights.first <= night < booking.nights.end
}

// The booking that has the first promise of this cabin for this night.
fn promised_to(sample: Lodge, cabin: Int, night: Int) -> Size? {
  sample.promises.first_where(
    row => row.cabin == cabin and is_here(sample.bookings[row.booking], night)
  )?.booking
}

fn suits(sample: Lodge, booking: Booking, cabin: Int) -> Bool {
  category = sample.cabins[cabin].category
  category == booking.category
    or sample.categories[category].rank > sample.categories[booking.category].rank
}

data ImportRow {
  cabin: Text,
  party: Text,
  arrive: time.Date,
  depart: time.Date,
  adults: Int,
  children: Int,
}

ImportRow is csv.Csv

// Checks one night of the file that the new system would get.
fn check_night(sample: Lodge, made: Plan, file: [ImportRow], night: Int) {
  rows = file.filter(row => row.arrive.day_number() <= night < row.depart.day_number())
  for at, cabin in sample.cabins {
    inside = rows.filter(row => row.cabin == cabin.name)
    expect inside.size <= if is_closed(sample, at, night) { 0 } else { 1 }
    row = inside.first() else continue
    expect 1 <= row.adults <= cabin.beds.adult_places
      and row.adults + row.children <= cabin.beds.places
    if promised_to(sample, at, night) is some(booking) {
      expect row.party == sample.parties[sample.bookings[booking].party]
    } else {
      expect sample.bookings.any(booking => {
        sample.parties[booking.party] == row.party
          and is_here(booking, night)
          and suits(sample, booking, at)
      })
    }
  }

  for party, name in sample.parties {
    booked = sample.bookings.filter(row => row.party == party and is_here(row, night))
    placed = rows.filter(row => row.party == name)
    left =
      made.unplaced.filter(row => row.party == party and row.nights.first <= night < row.nights.end)
    expect booked.sum(row => row.guests.adults)
      == placed.sum(row => row.adults) + left.sum(row => row.guests.adults)
    expect booked.sum(row => row.guests.children)
      == placed.sum(row => row.children) + left.sum(row => row.guests.children)
    if booked.any(row => row.guests.adults > 0) { expect left.all(row => row.guests.adults > 0) }
  }
}

// A party that gives up one cabin on a day and takes another, with everyone placed, gets a call.
fn check_moves_are_listed(sample: Lodge, made: Plan, file: [ImportRow], day: Int) {
  for party, name in sample.parties {
    if made.unplaced.any(row => row.party == party) { continue }
    (before, after) = (cabins_of(file, name, day - 1), cabins_of(file, name, day))
    if not before.has_all(after) and not after.has_all(before) {
      expect made.changes.any(change => change.party == party and change.day == day)
    }
  }

  for change in made.changes.filter(change => change.day == day) {
    name = sample.parties[change.party]
    expect cabins_of(file, name, day - 1).has(sample.cabins[change.from].name)
    expect cabins_of(file, name, day).has(sample.cabins[change.to].name)
  }
}

// Whether nobody has the cabin on this night, or a claim to it, apart from `party` itself.
fn is_free(sample: Lodge, file: [ImportRow], cabin: Int, night: Int, party: Size?) -> Bool {
  not is_closed(sample, cabin, night)
    and promised_to(sample, cabin, night) is none
    and every other, name in sample.parties {
      other == party or not cabins_of(file, name, night).has(sample.cabins[cabin].name)
    }
}

fn check_no_cabin_is_wasted(sample: Lodge, made: Plan, file: [ImportRow], cabin: Int) {
  layout = sample.cabins[cabin].beds
  for row in made.unplaced {
    can_use = row.bookings.all(at => suits(sample, sample.bookings[at], cabin))
      and (row.guests.adults > 1
        or (row.guests.adults == 1 and row.guests.children < layout.places))
    for night in row.nights.first..row.nights.end {
      expect not (can_use and is_free(sample, file, cabin, night, none))
    }
  }

  // A party with one booking and no promise doesn't move if it could have had this cabin
  // throughout.
  for change in made.changes {
    [booking] = sample.bookings.filter(row => row.party == change.party) else continue
    if sample.promises.any(row => sample.bookings[row.booking] == booking) { continue }
    if suits(sample, booking, cabin) and layout.can_sleep(booking.guests) {
      expect any night in booking.nights.first..booking.nights.end {
        not is_free(sample, file, cabin, night, change.party)
      }
    }
  }
}

fn cabins_of(file: [ImportRow], party: Str, night: Int) -> Set<Text> {
  rows = file.filter(
    row => row.party == party and row.arrive.day_number() <= night < row.depart.day_number()
  )
  Set.of(rows.map(row => row.cabin))
}

test "the import keeps every rule, however tangled the bookings" (seed: u32) {
  set_time_limit(120s)
  var rng = random.new(seed)
  var sample = any_lodge(edit rng, rng.between(1, 7), layouts)
  for booking in 0..rng.between(1, 8) {
    adults = rng.below(4)
    guests = people(adults, rng.below(3) + if adults == 0 { 1 } else { 0 })
    book(edit sample, rng.below(3), rng.below(3), any_nights(edit rng), guests)
    while rng.chance(0.25) {
      sample.promises.push_unique(Promise { booking, cabin: rng.below(sample.cabins.size) })
    }
  }

  made = planner.make_plan(sample)
  file = csv.decode<ImportRow>(import_file.render(sample, made), ',')
  for night in 0..=night_count {
    check_night(sample, made, file, night)
    check_moves_are_listed(sample, made, file, night)
  }

  for cabin in 0..sample.cabins.size { check_no_cabin_is_wasted(sample, made, file, cabin) }

  calls = report.render(sample, made)
  expect calls.count("UNPLACED") == made.unplaced.size and calls.count("MOVE") == made.changes.size
  expect calls.count("BROKEN PROMISE") == made.broken_promises.size
}

// Tries every way to fill the cabins from `cabin` on, where each booking is a party of its own and
// `left` has its guests who are still without a bed. Returns the fewest who can remain so.
fn fewest_unplaced(sample: Lodge, night: Int, cabin: Int, left: [Guests]) -> Int? {
  if cabin == sample.cabins.size {
    if left.any(guests => guests.children > 0 and guests.adults == 0) { return none }
    return left.sum(guests => guests.adults + guests.children)
  }

  var fewest = fewest_unplaced(sample, night, cabin + 1, left)
  if is_closed(sample, cabin, night) { return fewest }
  layout = sample.cabins[cabin].beds
  for at, guests in left {
    if not suits(sample, sample.bookings[at], cabin) { continue }
    for adults in 1..=min(guests.adults, layout.adult_places) {
      for children in 0..=min(guests.children, layout.places - adults) {
        var rest = copy left
        rest[at] = people(guests.adults - adults, guests.children - children)
        if fewest_unplaced(sample, night, cabin + 1, rest) is some(count) {
          fewest = min(count, fewest else count)
        }
      }
    }
  }

  fewest
}

// For each night of a crowded lodge, the fewest guests who could be unplaced and how many are.
fn shortfalls(seed: Int) -> List<(Int, Int)> {
  var rng = random.new(seed)
  var sample = any_lodge(edit rng, 4, layouts)
  for party in 0..4 {
    book(
      edit sample,
      party,
      rng.below(2),
      any_nights(edit rng),
      people(1 + rng.below(3), rng.below(3)),
    )
  }

  made = planner.make_plan(sample)
  List.filled_by(night_count, night => {
    guests = sample.bookings.map(booking => if is_here(booking, night) {
      booking.guests
    } else {
      people(0)
    })

    fewest = fewest_unplaced(sample, night, 0, guests) else panic("all can be left out together")
    left = made.unplaced.filter(row => row.nights.first <= night < row.nights.end)
    (fewest, left.sum(row => row.guests.adults + row.guests.children))
  })
}

test "guests are unplaced only on a night when they can't all fit" (seed: u32) {
  set_time_limit(120s)
  for (fewest, actual) in shortfalls(seed) {
    expect actual >= fewest and (actual == 0) == (fewest == 0)
  }
}

// This isn't so of every lodge. The search falls a guest short in about one in 1,500 of these, such
// as seed 250_436.
test "in these crowded lodges, no plan could leave fewer guests unplaced" {
  set_time_limit(120s)
  for (fewest, actual) in shortfalls(each(250_000..250_080)) { expect actual == fewest }
}

// Every way to give each of a night's bookings a cabin of its own, as a cabin for each booking.
fn arrangements(sample: Lodge, night: Int) -> List<List<Int?>> {
  var ways: List<List<Int?>> = [[]]
  for at, booking in sample.bookings {
    var longer = List<List<Int?>>()
    for way in ways {
      if not is_here(booking, night) { longer.push(way + [none]) }
      for cabin in 0..sample.cabins.size {
        if is_here(booking, night) and not way.has(cabin) and may_use(sample, at, cabin, night) {
          longer.push(way + [cabin])
        }
      }
    }

    ways = longer
  }

  ways
}

fn may_use(sample: Lodge, booking: Size, cabin: Int, night: Int) -> Bool {
  if is_closed(sample, cabin, night) { return false }
  if promised_to(sample, cabin, night) is some(owner) { return owner == booking }
  has_own = any other in 0..sample.cabins.size {
    promised_to(sample, other, night) == booking and not is_closed(sample, other, night)
  }

  suits(sample, sample.bookings[booking], cabin) and not has_own
}

// The fewest moves with which everyone can be placed, or none if they can't be.
fn fewest_moves(sample: Lodge) -> Int? {
  var best: List<(List<Int?>, Int)> = [(List.filled(sample.bookings.size, none), 0)]
  for night in 0..night_count {
    best = arrangements(sample, night).filter_map(way => {
      (copy way, try best.map(((before, count)) => count + moves_between(before, way)).min())
    })
  }

  best.map(((_, count)) => count).min()
}

fn moves_between(before: [Int?], after: [Int?]) -> Int {
  var count = 0
  for at, cabin in after {
    if cabin is not none and before[at] is not none and cabin != before[at] { count += 1 }
  }

  count
}

test "no plan for couples could have fewer moves" (seed: u32) {
  set_time_limit(120s)
  var rng = random.new(seed)
  var sample = any_lodge(edit rng, 5, ["double"])
  for party in 0..5 {
    book(edit sample, party, rng.below(2), any_nights(edit rng), people(2))
    if rng.chance(0.3) {
      sample.promises.push(Promise { booking: party, cabin: rng.below(5) })
    }
  }

  made = planner.make_plan(sample)
  expect fewest_moves(sample) == if made.unplaced.is_empty() { made.changes.size } else { none }
}
