import ./audit
import ./beds { Guests }
import ./plan { Obstacle, Unplaced }
import ./helpers/samples { book, close, lodge_of, part_of, people, river, row_of, span }

// Booking 0 has cabin 0 on nights 1 and 2. Cabin 1 is promised to booking 1, and then to booking 0.
fn excuses(reason: Obstacle, closed_until: Int, rival_until: Int) -> Bool {
  var sample = lodge_of([(river, "double"), (river, "double")])
  book(edit sample, 0, river, span(1, 3), people(2))
  book(edit sample, 1, river, span(0, rival_until), people(2))
  close(edit sample, 1, 0, closed_until)
  sample.promises = [Promise { booking: 1, cabin: 1 }, Promise { booking: 0, cabin: 1 }]
  passes(sample, Plan {
    placements: [row_of(0, [part_of(0, span(1, 3), people(2))])],
    broken_promises: [BrokenPromise { promise: 1, nights: span(1, 3), reason }],
  })
}

test excuses {
  :closed, 3, 1         => true
  :closed, 2, 3         => false
  :promised_to(1), 1, 3 => true
  :promised_to(1), 3, 2 => false
  :promised_to(0), 3, 3 => false
  :cannot_fill, 1, 1    => false
}

// The party's bookings are all left out, and the last is told that it can't use its promised
// double.
fn may_be_held_empty(booked: [Guests]) -> Bool {
  var sample = lodge_of([(river, "double")])
  dates = span(1, 3)
  for guests in booked { book(edit sample, 0, river, dates, guests) }
  sample.promises.push(Promise { booking: booked.size - 1, cabin: 0 })
  audit.passes(sample, Plan {
    unplaced: List.filled_by(booked.size, at => {
      parts: List<plan.Part> = [part_of(at, dates, booked[at])]
      Unplaced { party: 0, nights: dates, guests: booked[at], reason: :no_fit, parts }
    }),
    broken_promises: [BrokenPromise { promise: 0, nights: dates, reason: :cannot_fill }],
  })
}

test may_be_held_empty {
  [people(1, 1)]            => false
  [people(1, 2)]            => true
  [people(2, 5)]            => false
  [people(0, 1)]            => true
  [people(1), people(0, 1)] => false
  [people(1), people(0, 2)] => true
  [people(0, 2), people(1)] => true
}

test "a promise that is kept can't be reported as broken" {
  var sample = lodge_of([(river, "double")])
  book(edit sample, 0, river, span(1, 3), people(1))
  sample.promises.push(Promise { booking: 0, cabin: 0 })
  expect not audit.passes(sample, Plan {
    placements: [row_of(0, [part_of(0, span(1, 3), people(1))])],
    broken_promises: [BrokenPromise { promise: 0, nights: span(2, 3), reason: :cannot_fill }],
  })
}

test "a promise isn't kept by giving its cabin to another of the party's bookings" {
  var sample = lodge_of([(river, "double"), (river, "double")])
  dates = span(1, 3)
  for _ in 0..2 { book(edit sample, 0, river, dates, people(2)) }
  booking = each(0, 1)
  sample.promises.push(Promise { booking, cabin: 0 })
  placements = List.filled_by(2, at => row_of(at, [part_of(at, dates, people(2))]))
  expect audit.passes(sample, Plan { placements }) == (booking == 0)
}

// A booking is promised cabin 0, which has this layout. One adult is there, and the rest next door.
fn may_be_divided(layout: Str, guests: Guests) -> Bool {
  var sample = lodge_of([(river, layout), (river, "2 bunks")])
  dates = span(1, 3)
  book(edit sample, 0, river, dates, guests)
  sample.promises.push(Promise { booking: 0, cabin: 0 })
  audit.passes(sample, Plan {
    placements: [
      row_of(0, [part_of(0, dates, people(1))]),
      row_of(1, [part_of(0, dates, guests.without(people(1)))]),
    ],
  })
}

test may_be_divided {
  "double", people(2)                => false
  "double", people(2, 1)             => true
  "double + child bed", people(2, 1) => false
  "double + child bed", people(3)    => true
}
