// Plans small generated lodges, has the judge check every rule, and compares the plans with trying
// every possibility.
import random
import ./helpers/bed_model
import ./helpers/judge { is_closed, is_here, promised_to, suits }
import ./helpers/lodges { any_nights, night_count }
import ./helpers/runs { judged, unplaced_on }
import ./helpers/samples { book, lodge_of, people, span }
import ./lodge { Lodge, Promise }

test "the import and the call list keep every rule, however tangled the bookings" (seed: u32) {
  set_time_limit(120s)
  _ = judged(lodges.tangled_lodge(seed))
}

test "every rule is kept even when the search runs out of effort" (seed: u32) {
  set_time_limit(120s)
  _ = judged(lodges.busy_lodge(seed), each(0, 2000))
}

// For each night, the fewest guests who could be unplaced and how many are.
fn shortfalls(sample: Lodge) -> List<(Int, Int)> {
  run = judged(sample)
  List.filled_by(night_count, night => {
    fewest = bed_model.fewest_unplaced(sample, night, 0, bed_model.guests_on(sample, night))
      else panic("all can be left out together")
    (fewest, unplaced_on(run, night))
  })
}

test "no plan could leave fewer guests unplaced on any night" (seed: u32) {
  set_time_limit(120s)
  for (fewest, actual) in shortfalls(lodges.crowded_lodge(seed)) { expect actual == fewest }
}

test "in these crowded lodges, no plan could leave fewer guests unplaced" {
  set_time_limit(120s)
  for (fewest, actual) in shortfalls(lodges.crowded_lodge(each(250_000..250_080))) {
    expect actual == fewest
  }
}

test "a guest whom refitting alone leaves out is housed" {
  for (fewest, actual) in shortfalls(lodges.crowded_lodge(250_436)) { expect actual == fewest }
}

test "a party with several bookings is only left out on a night when not all can fit" (seed: u32) {
  set_time_limit(120s)
  for (fewest, actual) in shortfalls(lodges.lodge_with_lone_children(seed)) {
    expect actual >= fewest and (actual == 0) == (fewest == 0)
  }
}

// The search falls a guest short in about one in 3,000 of these, such as seed 1688.
test "in these lodges with lone children, no plan could leave fewer guests unplaced" {
  set_time_limit(120s)
  for (fewest, actual) in shortfalls(lodges.lodge_with_lone_children(each(0..20))) {
    expect actual == fewest
  }
}

test "a party is only told that it wouldn't fit in an empty lodge if that is so" (seed: u32) {
  set_time_limit(120s)
  sample = lodges.lodge_with_lone_children(seed)
  for line in judged(sample).refusals.filter(line => line.reason.contains("empty lodge")) {
    empty = Lodge {
      ..sample,
      closures: [],
      bookings: sample.bookings.filter(row => row.party == line.party),
    }

    for night in line.nights.first..line.nights.end {
      expect bed_model.fewest_unplaced(empty, night, 0, bed_model.guests_on(empty, night)) != 0
    }
  }
}

fn check_against_nights_alone(sample: Lodge, max_effort: Int) {
  whole = judged(sample, max_effort)
  for night in 0..12 {
    left_out = unplaced_on(whole, night)
    if left_out > 0 {
      expect left_out <= unplaced_on(judged(lodges.cut_down(sample, night), max_effort), night)
    }
  }
}

test "each night houses as many guests as it does when run alone" (seed: u32) {
  set_time_limit(120s)
  check_against_nights_alone(lodges.lodge_with_long_stay(seed), each(0, 1000))
}

test "a night with children who were booked alone is searched by itself" {
  check_against_nights_alone(lodges.lodge_with_long_stay(240), 0)
}

// Either booking could spare an adult for the children's cabin, but only one choice houses
// everyone.
test "who joins children in their promised cabin doesn't depend on other nights" {
  var sample = lodge_of([(0, "double"), (0, "double")])
  book(edit sample, 0, 0, span(1, 2), people(1))
  book(edit sample, 0, 0, span(0, 2), people(2))
  book(edit sample, 0, 0, span(1, 2), people(0, 1))
  sample.promises.push(Promise { booking: 2, cabin: 0 })
  check_against_nights_alone(sample, Int.max_value())
}

// Every way to give each of a night's bookings a cabin of its own, as a cabin for each booking.
fn arrangements(sample: Lodge, night: Int) -> List<List<Int?>> {
  var ways: List<List<Int?>> = [[]]
  for at, booking in sample.bookings {
    var longer = List<List<Int?>>()
    for way in ways {
      if not is_here(booking, night) { longer.push(way + [none]) }
      for cabin in 0..sample.cabins.size {
        if is_here(booking, night) and not way.has(cabin) and may_use(sample, at, cabin, night) {
          longer.push(way + [cabin])
        }
      }
    }

    ways = longer
  }

  ways
}

fn may_use(sample: Lodge, booking: Size, cabin: Int, night: Int) -> Bool {
  if is_closed(sample, cabin, night) { return false }
  if promised_to(sample, cabin, night) is some(owner) { return owner == booking }
  has_own = any other in 0..sample.cabins.size {
    promised_to(sample, other, night) == booking and not is_closed(sample, other, night)
  }

  suits(sample, sample.bookings[booking], cabin) and not has_own
}

// The fewest moves with which everyone can be placed, or none if they can't be.
fn fewest_moves(sample: Lodge) -> Int? {
  var best: List<(List<Int?>, Int)> = [(List.filled(sample.bookings.size, none), 0)]
  for night in 0..night_count {
    best = arrangements(sample, night).filter_map(way => {
      (copy way, try best.map(((before, count)) => count + moves_between(before, way)).min())
    })
  }

  best.map(((_, count)) => count).min()
}

fn moves_between(before: [Int?], after: [Int?]) -> Int {
  var count = 0
  for at, cabin in after {
    if cabin is not none and before[at] is not none and cabin != before[at] { count += 1 }
  }

  count
}

test "no plan for couples could have fewer moves" (seed: u32) {
  set_time_limit(120s)
  var rng = random.new(seed)
  var sample = lodges.empty_lodge(edit rng, 5, ["double"])
  for party in 0..5 {
    book(edit sample, party, rng.below(2), any_nights(edit rng), people(2))
    if rng.chance(0.3) {
      sample.promises.push(Promise { booking: party, cabin: rng.below(5) })
    }
  }

  run = judged(sample)
  expect fewest_moves(sample) == if run.refusals.is_empty() { run.moves.size } else { none }
}

// One party's guests, as so many couples for each of its bookings before and after it regroups.
const regroupings: List<(List<Size>, List<Size>)> = [
  ([1, 1], [2]),
  ([2], [1, 1]),
  ([1, 2], [3]),
  ([3], [1, 1, 1]),
]

test "no plan could have fewer moves for a party whose bookings merge or split" (seed: u32) {
  set_time_limit(120s)
  var rng = random.new(seed)
  var sample = lodges.empty_lodge(edit rng, 5, ["double"]), couples = copy sample
  for party in 1..3 {
    (category, dates) = (Size(rng.below(2)), any_nights(edit rng))
    book(edit sample, party, category, dates, people(2))
    book(edit couples, party, category, dates, people(2))
  }

  // The same guests, booked as couples who stay throughout, need just as many moves.
  (before, after) = regroupings[rng.below(regroupings.size)]
  day = rng.between(1, night_count - 1)
  for size in before { book(edit sample, 0, 0, span(0, day), people(2 * size)) }
  for size in after {
    book(edit sample, 0, 0, span(day, night_count), people(2 * size))
  }

  for _ in 0..before.sum() { book(edit couples, 0, 0, span(0, night_count), people(2)) }

  run = judged(sample)
  expect fewest_moves(couples) == if run.refusals.is_empty() { run.moves.size } else { none }
}

test "a guest is spared a move even if the list of moves gets no shorter" {
  _ = judged(lodges.busy_lodge(39_760), 1000)
}

// In these, refitting alone leaves a needless move, or a guest outside a free cabin.
test "what the search misses is mended afterward" {
  (seed, effort) = each((41, 0), (57, 0), (1559, 0), (34, 2000), (627, 2000))
  _ = judged(lodges.busy_lodge(seed), effort)
}

test "every rule is kept when a party has more promises than it can use" (seed: u32) {
  set_time_limit(120s)
  _ = judged(lodges.overpromised_lodge(seed), 500)
}

test "a child who was promised a cabin has a bed there, though an adult then goes without" {
  _ = judged(lodges.overpromised_lodge(2446), 500)
}
