import ./beds { Guests }
import ./lodge { Promise }
import ./plan { Unplaced }
import ./helpers/samples { book, close, give, lodge_of, part_of, people, river, row_of, span }

// The first of two triples was given to a booking that is now for these guests.
fn lodge_after(given: Guests, booked: Guests) -> Lodge {
  var sample = lodge_of([(river, "3 singles"), (river, "3 singles")])
  book(edit sample, 0, river, span(1, 3), booked)
  give(edit sample, 0, [0], span(1, 3), given)
  sample
}

// The booking has beds for just `housed`, in the other cabin.
fn allows(sample: Lodge, housed: Guests) -> Bool {
  (dates, left) = (span(1, 3), sample.bookings[0].guests.without(housed))
  passes(sample, Plan {
    placements: [row_of(1, [part_of(0, dates, housed)])],
    unplaced: [
      Unplaced {
        party: 0,
        nights: dates,
        guests: left,
        reason: :overbooked,
        parts: [part_of(0, dates, left)],
      },
    ],
  })
}

fn may_house(given: Guests, booked: Guests, housed: Guests) -> Bool {
  allows(lodge_after(given, booked), housed)
}

test may_house {
  people(2), people(3), people(2)          => true
  people(2), people(3), people(1)          => false
  people(2), people(3, 1), people(1, 1)    => false
  people(1, 2), people(2, 2), people(1, 1) => false
  people(3), people(1), people(0)          => false
  people(4), people(4), people(0)          => true
  people(1, 1), people(1, 3), people(0)    => true
}

test "a bed is only lost on the nights when its cabin is closed or promised away" {
  var sample = lodge_after(people(2), people(2))
  end = each(2, 3)
  if each(false, true) {
    close(edit sample, 0, 1, end)
  } else {
    book(edit sample, 1, river, span(1, end), people(1))
    sample.promises.push(Promise { booking: 1, cabin: 0 })
  }

  expect allows(sample, people(0)) == (end == 3)
}

test "a booking's own promise only overrides its beds if it's of another cabin" {
  var sample = lodge_after(people(2), people(2))
  cabin = each(0, 1)
  sample.promises.push(Promise { booking: 0, cabin })
  expect allows(sample, people(1)) == (cabin == 1)
}
