import ./beds { Guests }
import ./lodge { Promise }
import ./plan { Placement, Shortage, Unplaced, bookings_of }
import ./helpers/samples {
  book, close, garden, give, lodge_of, part_of, people, river, span, suite,
}

test "joined bookings make one row, until the headcount changes" {
  var sample = lodge_of([(river, "double")])
  book(edit sample, 0, river, span(1, 3), people(2))
  book(edit sample, 0, river, span(3, 5), people(2))
  book(edit sample, 0, river, span(5, 6), people(1))
  expect make_plan(sample) == Plan {
    placements: [
      Placement {
        party: 0,
        cabin: 0,
        nights: span(1, 5),
        guests: people(2),
        parts: [part_of(0, span(1, 3), people(2)), part_of(1, span(3, 5), people(2))],
      },
      Placement {
        party: 0,
        cabin: 0,
        nights: span(5, 6),
        guests: people(1),
        parts: [part_of(2, span(5, 6), people(1))],
      },
    ],
    joined: [[0, 1, 2]],
  }
}

test "an empty lodge has an empty plan, and one with no cabins places nobody" {
  var sample = lodge_of([])
  expect make_plan(sample) == Plan {}
  book(edit sample, 0, river, span(1, 2_000_000), people(2))
  expect make_plan(sample).unplaced.map(row => row.nights) == [span(1, 2_000_000)]
}

// The lodge has a double and two triples.
fn shortages(guests: Guests, promised: Size?, closed: Size?) -> List<(Guests, Shortage)> {
  var sample = lodge_of([(river, "double"), (river, "3 singles"), (river, "3 singles")])
  book(edit sample, 0, river, span(1, 3), guests)
  if promised is some(cabin) { sample.promises.push(Promise { booking: 0, cabin }) }
  if closed is some(cabin) { close(edit sample, cabin, 0, 9) }
  make_plan(sample).unplaced.map(row => (row.guests, row.reason))
}

test shortages {
  people(2, 4), none, none => []
  people(2, 4), 0, none    => [(people(1, 3), :promise_too_small)]
  people(7), none, 0       => [(people(1), :repairs)]
  people(1, 3), none, none => [(people(1, 3), :no_fit)]
  people(0, 1), none, none => [(people(0, 1), :no_adult)]
}

test "a promise that can't be kept is reported for just those nights, with the reason" {
  var sample = lodge_of([(river, "double"), (river, "3 singles")])
  book(edit sample, 0, river, span(1, 3), people(2))
  book(edit sample, 1, river, span(2, 6), people(2))
  book(edit sample, 2, river, span(7, 8), people(1, 2))
  close(edit sample, 0, 5, 6)
  for booking in 0..3 { sample.promises.push(Promise { booking, cabin: 0 }) }
  expect make_plan(sample).broken_promises == [
    BrokenPromise { promise: 1, nights: span(2, 3), reason: :promised_to(0) },
    BrokenPromise { promise: 1, nights: span(5, 6), reason: :closed },
    BrokenPromise { promise: 2, nights: span(7, 8), reason: :cannot_fill },
  ]
}

test "a promised cabin is kept even if giving it up would house more guests" {
  var sample = lodge_of([(river, "2 doubles"), (river, "single")])
  book(edit sample, 0, river, span(1, 3), people(1, 3))
  book(edit sample, 1, river, span(2, 3), people(1))
  sample.promises.push(Promise { booking: 1, cabin: 0 })
  expect make_plan(sample).unplaced == [
    Unplaced {
      party: 0,
      nights: span(2, 3),
      guests: people(1, 3),
      reason: :overbooked,
      parts: [part_of(0, span(2, 3), people(1, 3))],
    },
  ]
}

test "children with a room of their own get one of their parents" {
  var sample = lodge_of([(river, "double"), (river, "double")])
  book(edit sample, 0, river, span(1, 3), people(2))
  book(edit sample, 0, river, span(1, 3), people(0, 2))
  expect make_plan(sample).placements.map(row => row.guests) == [people(1, 1), people(1, 1)]
}

test "children booked alone are shared out among all their party's adults" {
  var sample = lodge_of(List.filled(4, (Size(river), "double")))
  book(edit sample, 0, river, span(1, 3), people(2))
  book(edit sample, 0, river, span(1, 3), people(2))
  book(edit sample, 0, river, span(1, 3), people(0, 4))
  made = make_plan(sample)
  expect made.unplaced == []
    and made.placements.map(row => row.guests) == List.filled(4, people(1, 1))
}

test "adults who aren't with the children keep to the category that they booked" {
  var sample = lodge_of([(garden, "double"), (suite, "double")])
  book(edit sample, 0, garden, span(1, 3), people(3))
  book(edit sample, 0, suite, span(1, 3), people(0, 1))
  expect make_plan(sample).placements.map(row => (row.cabin, row.guests))
    == [(0, people(2)), (1, people(1, 1))]
}

test "a cabin that was promised to children gets one of them and an adult" {
  var sample = lodge_of([(garden, "double"), (river, "2 doubles")])
  book(edit sample, 0, river, span(1, 3), people(2))
  book(edit sample, 0, river, span(1, 3), people(0, 1))
  sample.promises.push(Promise { booking: 1, cabin: 0 })
  made = make_plan(sample)
  expect made.broken_promises == []
  expect made.placements.map(row => (row.cabin, row.guests)) == [(0, people(1, 1)), (1, people(1))]
}

test "a whole family moves into its promised cabin when that reopens" {
  var sample = lodge_of([(garden, "2 singles"), (garden, "2 singles"), (suite, "king + bunk")])
  booked: List<Guests> = each([people(2, 2)], [people(2), people(0, 2)])
  for guests in booked { book(edit sample, 0, garden, span(1, 8), guests) }
  sample.promises.push(Promise { booking: each(0..booked.size), cabin: 2 })
  close(edit sample, 2, 1, 2)
  rows = make_plan(sample).placements.filter(row => row.nights.has(2))
  expect rows.map(row => (row.cabin, row.guests)) == [(2, people(2, 2))]
}

test "a guest who came early joins their partner in the promised cabin" {
  var sample = lodge_of([(river, "double"), (river, "double")])
  book(edit sample, 0, river, span(1, 3), people(1))
  book(edit sample, 0, river, span(3, 8), people(2))
  sample.promises.push(Promise { booking: 1, cabin: 0 })
  close(edit sample, 0, 1, 2)
  rows = make_plan(sample).placements.filter(row => row.nights.has(3))
  expect rows.map(row => (row.cabin, row.guests)) == [(0, people(2))]
}

// Two bookings could join a child in the child's promised cabin, which sleeps three. The second has
// the child's contact. Returns the bookings in that cabin.
fn company_in_promised_cabin(adults: (Size, Size), previous_host: Size?) -> List<Size> {
  var sample = lodge_of(List.filled(4, (Size(river), "double + child bed")))
  for guests in [people(adults.0), people(adults.1), people(0, 1)] {
    book(edit sample, 0, river, span(1, 3), guests)
  }

  for at in 1..3 { sample.bookings[at].contact = "ana" }
  sample.promises.push(Promise { booking: 2, cabin: 0 })
  if previous_host is some(host) {
    give(edit sample, 1, [host, 2], span(1, 3), people(2, 1))
    give(edit sample, 2, [1 - host], span(1, 3), people(2))
  }

  make_plan(sample).placements.filter(row => row.cabin == 0).flat_map(row => bookings_of(row.parts))
}

test company_in_promised_cabin {
  (2, 2), none => [1, 2]
  (2, 3), none => [0, 2]  // The second would have to be divided.
  (2, 2), 0    => [0, 2]
  (2, 2), 1    => [1, 2]
}
