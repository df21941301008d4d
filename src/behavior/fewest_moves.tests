// Nobody moves if a better plan would spare them (rule 7 of NOTES.md). Small lodges are compared
// with trying every plan.
import random
import ../helpers/cases { Rows, call_list }
import ../helpers/judge { is_closed, is_here, promised_to, suits }
import ../helpers/lodges { any_nights, night_count }
import ../helpers/runs { judged, rows_after }
import ../helpers/samples { book, close, give, lodge_of, people, river, span }
import ../lodge { Lodge, Promise }

// Every way to give each of a night's bookings a cabin of its own, as a cabin for each booking.
fn arrangements(sample: Lodge, night: Int) -> List<List<Int?>> {
  var ways: List<List<Int?>> = [[]]
  for at, booking in sample.bookings {
    var longer = List<List<Int?>>()
    for way in ways {
      if not is_here(booking, night) { longer.push(way + [none]) }
      for cabin in 0..sample.cabins.size {
        if is_here(booking, night) and not way.has(cabin) and may_use(sample, at, cabin, night) {
          longer.push(way + [cabin])
        }
      }
    }

    ways = longer
  }

  ways
}

fn may_use(sample: Lodge, booking: Size, cabin: Int, night: Int) -> Bool {
  if is_closed(sample, cabin, night) { return false }
  if promised_to(sample, cabin, night) is some(owner) { return owner == booking }
  has_own = any other in 0..sample.cabins.size {
    promised_to(sample, other, night) == booking and not is_closed(sample, other, night)
  }

  suits(sample, sample.bookings[booking], cabin) and not has_own
}

// The fewest moves with which everyone can be placed, or none if they can't be.
fn fewest_moves(sample: Lodge) -> Int? {
  var best: List<(List<Int?>, Int)> = [(List.filled(sample.bookings.size, none), 0)]
  for night in 0..night_count {
    best = arrangements(sample, night).filter_map(way => {
      (copy way, try best.map(((before, count)) => count + moves_between(before, way)).min())
    })
  }

  best.map(((_, count)) => count).min()
}

fn moves_between(before: [Int?], after: [Int?]) -> Int {
  var count = 0
  for at, cabin in after {
    if cabin is not none and before[at] is not none and cabin != before[at] { count += 1 }
  }

  count
}

test "no plan for couples could have fewer moves" (seed: u32) {
  set_time_limit(120s)
  var rng = random.new(seed)
  var sample = lodges.empty_lodge(edit rng, 5, ["double"])
  for party in 0..5 {
    book(edit sample, party, rng.below(2), any_nights(edit rng), people(2))
    if rng.chance(0.3) {
      sample.promises.push(Promise { booking: party, cabin: rng.below(5) })
    }
  }

  run = judged(sample)
  expect fewest_moves(sample) == if run.refusals.is_empty() { run.moves.size } else { none }
}

// One party's guests, as so many couples for each of its bookings before and after it regroups.
const regroupings: List<(List<Size>, List<Size>)> = [
  ([1, 1], [2]),
  ([2], [1, 1]),
  ([1, 2], [3]),
  ([3], [1, 1, 1]),
]

test "no plan could have fewer moves for a party whose bookings merge or split" (seed: u32) {
  set_time_limit(120s)
  var rng = random.new(seed)
  var sample = lodges.empty_lodge(edit rng, 5, ["double"]), couples = copy sample
  for party in 1..3 {
    (category, dates) = (Size(rng.below(2)), any_nights(edit rng))
    book(edit sample, party, category, dates, people(2))
    book(edit couples, party, category, dates, people(2))
  }

  // The same guests, booked as couples who stay throughout, need just as many moves.
  (before, after) = regroupings[rng.below(regroupings.size)]
  day = rng.between(1, night_count - 1)
  for size in before { book(edit sample, 0, 0, span(0, day), people(2 * size)) }
  for size in after {
    book(edit sample, 0, 0, span(day, night_count), people(2 * size))
  }

  for _ in 0..before.sum() { book(edit couples, 0, 0, span(0, night_count), people(2)) }

  run = judged(sample)
  expect fewest_moves(couples) == if run.refusals.is_empty() { run.moves.size } else { none }
}

test "a guest is spared a move even if the list of moves gets no shorter" {
  _ = judged(lodges.busy_lodge(39_760), 1000)
}

test "cabins are swapped to spare a new move" {
  rows = Rows {
    cabins: """
      Boto,river double,2,1 double
      Arara,river double,2,1 double
      Jacana,river double,2,1 double
      """,
    reservations: """
      B1,Haddad,river double,2027-03-01,2027-03-03,2,0,
      B2,Moreau,river double,2027-03-03,2027-03-05,2,0,
      B3,Silva,river double,2027-03-01,2027-03-05,2,0,
      """,
    closures: "Jacana,2027-03-02,2027-03-03",
    promises: "B1,Boto",
    previous: """
      Boto,Haddad,2027-03-01,2027-03-03,2,0,B1
      Arara,Moreau,2027-03-03,2027-03-05,2,0,B2
      Jacana,Silva,2027-03-01,2027-03-05,2,0,B3
      """,
  }

  expect call_list(rows) == """
    Read 3 bookings, 3 cabins, 1 closure and 1 promise.
    Guest nights: 16 booked, 16 placed, 0 unplaced. Moves: 0.

    Nobody needs a call.

    2 changes to the previous import:
      SWITCH  Moreau  B2  2 nights from 2027-03-03: 2 adults from Arara to Boto
      SWITCH  Silva   B3  4 nights from 2027-03-01: 2 adults from Jacana to Arara

    """
}

test "an old move stays while no free cabin would spare it" {
  rows = Rows {
    cabins: """
      Boto,river double,2,1 double
      Arara,river double,2,1 double
      """,
    reservations: """
      B1,Haddad,river double,2027-03-01,2027-03-03,2,0,
      B2,Moreau,river double,2027-03-03,2027-03-05,2,0,
      B3,Silva,river double,2027-03-01,2027-03-05,2,0,
      """,
    previous: """
      Boto,Silva,2027-03-01,2027-03-03,2,0,B3
      Arara,Haddad,2027-03-01,2027-03-03,2,0,B1
      Boto,Moreau,2027-03-03,2027-03-05,2,0,B2
      Arara,Silva,2027-03-03,2027-03-05,2,0,B3
      """,
  }

  expect call_list(rows) == """
    Read 3 bookings, 2 cabins, 0 closures and 0 promises.
    Guest nights: 16 booked, 16 placed, 0 unplaced. Moves: 1.

    1 call to make, in order of arrival:

    Silva, arriving 2027-03-01 (no contact given)
      MOVE  B3  on 2027-03-03: 2 adults from Boto to Arara

    Nothing has changed since the previous import.

    """
}

test "an old move goes when one free cabin spares it" {
  rows = Rows {
    cabins: """
      Boto,river double,2,1 double
      Arara,river double,2,1 double
      """,
    reservations: """
      B1,Haddad,river double,2027-03-01,2027-03-03,2,0,
      B3,Silva,river double,2027-03-01,2027-03-05,2,0,
      """,
    previous: """
      Boto,Silva,2027-03-01,2027-03-03,2,0,B3
      Arara,Haddad,2027-03-01,2027-03-03,2,0,B1
      Boto,Moreau,2027-03-03,2027-03-05,2,0,B2
      Arara,Silva,2027-03-03,2027-03-05,2,0,B3
      """,
  }

  expect call_list(rows) == """
    Read 2 bookings, 2 cabins, 0 closures and 0 promises.
    Guest nights: 12 booked, 12 placed, 0 unplaced. Moves: 0.

    Nobody needs a call.

    4 changes to the previous import:
      REMOVE  Silva   B3  2 nights from 2027-03-01: 2 adults in Boto
      REMOVE  Moreau  B2  2 nights from 2027-03-03: 2 adults in Boto
      REMOVE  Silva   B3  2 nights from 2027-03-03: 2 adults in Arara
      ADD     Silva   B3  4 nights from 2027-03-01: 2 adults in Boto

    """
}

test "a family that was moved into two cabins stays in its own once that is free" {
  var sample = lodge_of([(river, "2 bunks"), (river, "double"), (river, "double")])
  book(edit sample, 0, river, span(1, 5), people(2, 2))
  give(edit sample, 0, [0], span(1, 3), people(2, 2))
  for cabin in 1..3 {
    give(edit sample, cabin, [0], span(3, 5), people(1, 1))
    close(edit sample, cabin, 1, 3)
  }

  expect rows_after(sample) == [(0, 0, people(2, 2))]
}
