// Plans small generated lodges, has the judge check every rule, and compares the plans with trying
// every possibility.
import random { Rng }
import ./beds { Guests }
import ./import_file
import ./judge { is_closed, is_here, promised_to, suits }
import ./lodge { Booking, Closure, Lodge, Promise }
import ./nights
import ./papers { Papers }
import ./planner
import ./report
import ./samples { book, close, lodge_of, people, span }

const night_count = 4
const layouts: List<Text> = ["single", "double", "double", "double + child bed", "2 bunks"]

pub fn any_nights(edit rng: Rng) -> nights.Nights {
  first = rng.below(night_count)
  span(first, first + 1 + rng.below(night_count - first))
}

// A lodge with a closure or two, and no bookings yet.
fn any_lodge(edit rng: Rng, cabin_count: Size, kinds: [Text]) -> Lodge {
  var sample = lodge_of(
    List.filled_by(cabin_count, _ => (Size(rng.below(4)), copy kinds[rng.below(kinds.size)]))
  )
  for _ in 0..rng.below(4) {
    dates = any_nights(edit rng)
    close(edit sample, rng.below(cabin_count), dates.first, min(dates.end, dates.first + 2))
  }

  sample
}

// Plans the lodge, and checks every rule on what comes out.
fn judged(sample: Lodge, max_effort: Int = Int.max_value()) -> Papers {
  made = planner.make_plan(sample, max_effort)
  judge.check_run(sample, import_file.render(sample, made), report.render(sample, made))
}

// Three parties with up to eight bookings between them, some of which are for children alone.
pub fn tangled_lodge(seed: Int) -> Lodge {
  var rng = random.new(seed)
  var sample = any_lodge(edit rng, rng.between(1, 7), layouts)
  for booking in 0..rng.between(1, 8) {
    adults = rng.below(4)
    guests = people(adults, rng.below(3) + if adults == 0 { 1 } else { 0 })
    book(edit sample, rng.below(3), rng.below(3), any_nights(edit rng), guests)
    if rng.chance(0.5) { sample.bookings[booking].contact = "555 010{rng.below(3)}" }
    while rng.chance(0.25) {
      sample.promises.push_unique(Promise { booking, cabin: rng.below(sample.cabins.size) })
    }
  }

  sample
}

test "the import and the call list keep every rule, however tangled the bookings" (seed: u32) {
  set_time_limit(120s)
  _ = judged(tangled_lodge(seed))
}

// Ten nights, on which four parties come and go with up to 24 bookings.
pub fn busy_lodge(seed: Int) -> Lodge {
  var rng = random.new(seed)
  var sample = any_lodge(edit rng, rng.between(4, 12), layouts)
  for booking in 0..rng.between(8, 24) {
    (first, adults) = (rng.below(7), rng.below(4))
    guests = people(adults, rng.below(2) + if adults == 0 { 1 } else { 0 })
    book(edit sample, rng.below(4), rng.below(2), span(first, first + rng.between(1, 4)), guests)
    while rng.chance(0.15) {
      sample.promises.push_unique(Promise { booking, cabin: rng.below(sample.cabins.size) })
    }
  }

  sample
}

test "every rule is kept even when the search runs out of effort" (seed: u32) {
  set_time_limit(120s)
  _ = judged(busy_lodge(seed), each(0, 2000))
}

// Tries every way to fill the cabins from `cabin` on, where `left` has each booking's guests who
// are still without a bed. Returns the fewest who can remain so, if each booking in `owed` has
// beds for at least those guests.
pub fn fewest_unplaced(
  sample: Lodge,
  night: Int,
  cabin: Int,
  left: [Guests],
  owed: [(Size, Guests)] = [],
) -> Int? {
  if cabin == sample.cabins.size {
    for (at, guests) in owed {
      if sample.bookings[at].guests.without(left[at]).common(guests) != guests { return none }
    }

    if leaves_children_alone(sample, night, left) { return none }
    return left.sum(guests => guests.adults + guests.children)
  }

  var fewest = fewest_unplaced(sample, night, cabin + 1, left, owed)
  if is_closed(sample, cabin, night) { return fewest }
  layout = sample.cabins[cabin].beds
  for at, guests in left {
    if not suits(sample, sample.bookings[at], cabin) { continue }
    for adults in 1..=min(guests.adults, layout.adult_places) {
      for children in 0..=min(guests.children, layout.places - adults) {
        var rest = copy left
        rest[at] = people(guests.adults - adults, guests.children - children)
        for way in with_lone_children(sample, at, cabin, layout.places - adults - children, rest) {
          if fewest_unplaced(sample, night, cabin + 1, way, owed) is some(count) {
            fewest = min(count, fewest else count)
          }
        }
      }
    }
  }

  fewest
}

// Every way to give a cabin's spare beds to children of the host's party who were booked alone.
fn with_lone_children(
  sample: Lodge,
  host: Int,
  cabin: Int,
  spare: Int,
  left: [Guests],
) -> List<List<Guests>> {
  var ways: List<(List<Guests>, Int)> = [(copy left, spare)]
  for at, booking in sample.bookings {
    if booking.party != sample.bookings[host].party or booking.guests.adults > 0 { continue }
    if not suits(sample, booking, cabin) { continue }
    for (way, beds) in copy ways {
      for count in 1..=min(beds, way[at].children) {
        var fuller = copy way
        fuller[at].children -= count
        ways.push((fuller, beds - count))
      }
    }
  }

  ways.map(((way, _)) => way)
}

fn leaves_children_alone(sample: Lodge, night: Int, left: [Guests]) -> Bool {
  any at, booking in sample.bookings {
    minders = List.filled_by(left.size, other => other).filter(other => {
      theirs = sample.bookings[other]
      is_theirs = if booking.guests.adults > 0 {
        other == at
      } else {
        theirs.party == booking.party
      }

      is_theirs and theirs.guests.adults > 0 and is_here(theirs, night)
    })

    left[at].children > 0
      and not minders.is_empty()
      and minders.all(other => left[other].adults == 0)
  }
}

pub fn guests_on(sample: Lodge, night: Int) -> List<Guests> {
  sample.bookings.map(booking => if is_here(booking, night) { booking.guests } else { people(0) })
}

pub fn crowded_lodge(seed: Int) -> Lodge {
  var rng = random.new(seed)
  var sample = any_lodge(edit rng, 4, layouts)
  for party in 0..4 {
    book(
      edit sample,
      party,
      rng.below(2),
      any_nights(edit rng),
      people(1 + rng.below(3), rng.below(3)),
    )
  }

  sample
}

// One party has two bookings with adults and one or two for children alone, and there's a couple.
pub fn lodge_with_lone_children(seed: Int) -> Lodge {
  var rng = random.new(seed)
  var sample = any_lodge(edit rng, 4, layouts)
  for at in 0..rng.between(3, 4) {
    guests = if at < 2 {
      people(1 + rng.below(2), rng.below(2))
    } else {
      people(0, 1 + rng.below(3))
    }

    dates = if rng.chance(0.5) { span(1, 3) } else { any_nights(edit rng) }
    book(edit sample, 0, rng.below(2), dates, guests)
  }

  book(edit sample, 1, rng.below(2), any_nights(edit rng), people(2))
  sample
}

// For each night, the fewest guests who could be unplaced and how many are.
fn shortfalls(sample: Lodge) -> List<(Int, Int)> {
  run = judged(sample)
  List.filled_by(night_count, night => {
    fewest = fewest_unplaced(sample, night, 0, guests_on(sample, night))
      else panic("all can be left out together")
    (fewest, unplaced_on(run, night))
  })
}

test "no plan could leave fewer guests unplaced on any night" (seed: u32) {
  set_time_limit(120s)
  for (fewest, actual) in shortfalls(crowded_lodge(seed)) { expect actual == fewest }
}

test "in these crowded lodges, no plan could leave fewer guests unplaced" {
  set_time_limit(120s)
  for (fewest, actual) in shortfalls(crowded_lodge(each(250_000..250_080))) {
    expect actual == fewest
  }
}

test "a guest whom refitting alone leaves out is housed" {
  for (fewest, actual) in shortfalls(crowded_lodge(250_436)) { expect actual == fewest }
}

test "a party with several bookings is only left out on a night when not all can fit" (seed: u32) {
  set_time_limit(120s)
  for (fewest, actual) in shortfalls(lodge_with_lone_children(seed)) {
    expect actual >= fewest and (actual == 0) == (fewest == 0)
  }
}

// The search falls a guest short in about one in 3,000 of these, such as seed 1688.
test "in these lodges with lone children, no plan could leave fewer guests unplaced" {
  set_time_limit(120s)
  for (fewest, actual) in shortfalls(lodge_with_lone_children(each(0..20))) {
    expect actual == fewest
  }
}

test "a party is only told that it wouldn't fit in an empty lodge if that is so" (seed: u32) {
  set_time_limit(120s)
  sample = lodge_with_lone_children(seed)
  for line in judged(sample).refusals.filter(line => line.reason.contains("empty lodge")) {
    empty = Lodge {
      ..sample,
      closures: [],
      bookings: sample.bookings.filter(row => row.party == line.party),
    }

    for night in line.nights.first..line.nights.end {
      expect fewest_unplaced(empty, night, 0, guests_on(empty, night)) != 0
    }
  }
}

// A group stays throughout, while up to twenty bookings of any kind come and go.
pub fn lodge_with_long_stay(seed: Int) -> Lodge {
  var rng = random.new(seed)
  var sample = any_lodge(edit rng, rng.between(5, 10), layouts + ["3 singles"])
  book(edit sample, 0, 0, span(0, 12), people(rng.between(3, 6)))
  for booking in 1..=rng.between(8, 20) {
    (first, adults) = (rng.below(10), rng.below(4))
    guests = people(adults, rng.below(2) + if adults == 0 { 1 } else { 0 })
    book(edit sample, rng.below(5), rng.below(2), span(first, first + rng.between(1, 3)), guests)
    if rng.chance(0.15) {
      sample.promises.push(Promise { booking, cabin: rng.below(sample.cabins.size) })
    }
  }

  sample
}

// What is left of the files when they are cut down to one night.
pub fn cut_down(sample: Lodge, night: Int) -> Lodge {
  var alone = Lodge { ..sample, bookings: [], closures: [], promises: [] }
  var positions = Map<Size, Size>()
  for at, booking in sample.bookings {
    if not is_here(booking, night) { continue }
    positions[at] = alone.bookings.size
    alone.bookings.push(Booking { ..booking, nights: span(night, night + 1) })
  }

  for row in sample.closures {
    if row.nights.has(night) {
      alone.closures.push(Closure { ..row, nights: span(night, night + 1) })
    }
  }

  for row in sample.promises {
    if positions.get(row.booking) is some(booking) {
      alone.promises.push(Promise { ..row, booking })
    }
  }

  alone
}

pub fn unplaced_on(run: Papers, night: Int) -> Int {
  run.refusals.filter(row => row.nights.has(night)).sum(row => row.guests.total())
}

fn check_against_nights_alone(sample: Lodge, max_effort: Int) {
  whole = judged(sample, max_effort)
  for night in 0..12 {
    left_out = unplaced_on(whole, night)
    if left_out > 0 {
      expect left_out <= unplaced_on(judged(cut_down(sample, night), max_effort), night)
    }
  }
}

test "each night houses as many guests as it does when run alone" (seed: u32) {
  set_time_limit(120s)
  check_against_nights_alone(lodge_with_long_stay(seed), each(0, 1000))
}

test "a night with children who were booked alone is searched by itself" {
  check_against_nights_alone(lodge_with_long_stay(240), 0)
}

// Either booking could spare an adult for the children's cabin, but only one choice houses
// everyone.
test "who joins children in their promised cabin doesn't depend on other nights" {
  var sample = lodge_of([(0, "double"), (0, "double")])
  book(edit sample, 0, 0, span(1, 2), people(1))
  book(edit sample, 0, 0, span(0, 2), people(2))
  book(edit sample, 0, 0, span(1, 2), people(0, 1))
  sample.promises.push(Promise { booking: 2, cabin: 0 })
  check_against_nights_alone(sample, Int.max_value())
}

// Every way to give each of a night's bookings a cabin of its own, as a cabin for each booking.
fn arrangements(sample: Lodge, night: Int) -> List<List<Int?>> {
  var ways: List<List<Int?>> = [[]]
  for at, booking in sample.bookings {
    var longer = List<List<Int?>>()
    for way in ways {
      if not is_here(booking, night) { longer.push(way + [none]) }
      for cabin in 0..sample.cabins.size {
        if is_here(booking, night) and not way.has(cabin) and may_use(sample, at, cabin, night) {
          longer.push(way + [cabin])
        }
      }
    }

    ways = longer
  }

  ways
}

fn may_use(sample: Lodge, booking: Size, cabin: Int, night: Int) -> Bool {
  if is_closed(sample, cabin, night) { return false }
  if promised_to(sample, cabin, night) is some(owner) { return owner == booking }
  has_own = any other in 0..sample.cabins.size {
    promised_to(sample, other, night) == booking and not is_closed(sample, other, night)
  }

  suits(sample, sample.bookings[booking], cabin) and not has_own
}

// The fewest moves with which everyone can be placed, or none if they can't be.
fn fewest_moves(sample: Lodge) -> Int? {
  var best: List<(List<Int?>, Int)> = [(List.filled(sample.bookings.size, none), 0)]
  for night in 0..night_count {
    best = arrangements(sample, night).filter_map(way => {
      (copy way, try best.map(((before, count)) => count + moves_between(before, way)).min())
    })
  }

  best.map(((_, count)) => count).min()
}

fn moves_between(before: [Int?], after: [Int?]) -> Int {
  var count = 0
  for at, cabin in after {
    if cabin is not none and before[at] is not none and cabin != before[at] { count += 1 }
  }

  count
}

test "no plan for couples could have fewer moves" (seed: u32) {
  set_time_limit(120s)
  var rng = random.new(seed)
  var sample = any_lodge(edit rng, 5, ["double"])
  for party in 0..5 {
    book(edit sample, party, rng.below(2), any_nights(edit rng), people(2))
    if rng.chance(0.3) {
      sample.promises.push(Promise { booking: party, cabin: rng.below(5) })
    }
  }

  run = judged(sample)
  expect fewest_moves(sample) == if run.refusals.is_empty() { run.moves.size } else { none }
}

// One party's guests, as so many couples for each of its bookings before and after it regroups.
const regroupings: List<(List<Size>, List<Size>)> = [
  ([1, 1], [2]),
  ([2], [1, 1]),
  ([1, 2], [3]),
  ([3], [1, 1, 1]),
]

test "no plan could have fewer moves for a party whose bookings merge or split" (seed: u32) {
  set_time_limit(120s)
  var rng = random.new(seed)
  var sample = any_lodge(edit rng, 5, ["double"]), couples = copy sample
  for party in 1..3 {
    (category, dates) = (Size(rng.below(2)), any_nights(edit rng))
    book(edit sample, party, category, dates, people(2))
    book(edit couples, party, category, dates, people(2))
  }

  // The same guests, booked as couples who stay throughout, need just as many moves.
  (before, after) = regroupings[rng.below(regroupings.size)]
  day = rng.between(1, night_count - 1)
  for size in before { book(edit sample, 0, 0, span(0, day), people(2 * size)) }
  for size in after {
    book(edit sample, 0, 0, span(day, night_count), people(2 * size))
  }

  for _ in 0..before.sum() { book(edit couples, 0, 0, span(0, night_count), people(2)) }

  run = judged(sample)
  expect fewest_moves(couples) == if run.refusals.is_empty() { run.moves.size } else { none }
}

test "a guest is spared a move even if the list of moves gets no shorter" {
  _ = judged(busy_lodge(39_760), 1000)
}

// In these, refitting alone leaves a needless move, or a guest outside a free cabin.
test "what the search misses is mended afterward" {
  (seed, effort) = each((41, 0), (57, 0), (1559, 0), (34, 2000), (627, 2000))
  _ = judged(busy_lodge(seed), effort)
}

// Most of the bookings are one party's, and their promises clash and compete for its adults.
pub fn overpromised_lodge(seed: Int) -> Lodge {
  var rng = random.new(seed)
  var sample = any_lodge(edit rng, rng.between(2, 8), layouts + ["single + 3 child beds"])
  for booking in 0..rng.between(2, 7) {
    adults = if rng.chance(0.4) { 0 } else { rng.between(1, 3) }
    guests = people(adults, rng.below(4) + if adults == 0 { 1 } else { 0 })
    party = if rng.chance(0.8) { 0 } else { 1 }
    book(edit sample, party, rng.below(4), any_nights(edit rng), guests)
    while rng.chance(0.5) {
      sample.promises.push_unique(Promise { booking, cabin: rng.below(sample.cabins.size) })
    }
  }

  rng.shuffle(edit sample.promises)
  sample
}

test "every rule is kept when a party has more promises than it can use" (seed: u32) {
  set_time_limit(120s)
  _ = judged(overpromised_lodge(seed), 500)
}

test "a child who was promised a cabin has a bed there, though an adult then goes without" {
  _ = judged(overpromised_lodge(2446), 500)
}
