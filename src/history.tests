import ./helpers/samples { book, close, garden, give, lodge_of, people, river, span }
import ./lodge { Lodge, Promise }

// A couple and their child had a river triple for two nights. There is also a garden double.
fn family() -> Lodge {
  var sample = lodge_of([(river, "double + single"), (garden, "double")])
  book(edit sample, 0, river, span(1, 3), people(2, 1))
  give(edit sample, 0, [0], span(1, 3), people(2, 1))
  sample
}

fn first_past(sample: Lodge) -> Past {
  copy (Season(sample).past_of(0) else panic("there is a previous import"))
}

// What the first booking is owed on its first night, firmly and in all.
fn owed_in(sample: Lodge) -> (Guests, Guests) {
  owed = Season(sample).stays[0].legs[0].groups[0].owed
  (owed.firm, owed.standing)
}

fn owed_if_booked(guests: Guests) -> (Guests, Guests) {
  var sample = family()
  sample.bookings[0].guests = guests
  owed_in(sample)
}

test owed_if_booked {
  people(2, 1) => (people(2, 1), people(2, 1))
  people(1)    => (people(1), people(1))
  people(3, 4) => (people(2, 1), people(2, 1))
  people(2, 2) => (people(1, 1), people(2, 1))
  people(1, 3) => (people(0), people(1, 1))
  people(0, 1) => (people(0), people(0))
}

type Mishap = closed | smaller | lesser | promised_away | unlisted

test "a row doesn't stand if its guests could no longer sleep there" {
  var sample = family()
  match each(Mishap.all) {
    :closed => close(edit sample, 0, 1, 2)
    :smaller => sample.cabins[0].beds = sample.cabins[1].beds
    :lesser => sample.cabins[0].category = garden
    :promised_away => {
      book(edit sample, each(0, 1), river, span(1, 2), people(1))
      sample.promises.push(Promise { booking: 1, cabin: 0 })
    }
    :unlisted => if edit sample.previous is some(previous) { previous[0].cabin = none }
  }

  expect owed_in(sample) == (people(0), people(0))
}

test "a row stands in a lesser cabin that was promised, or a smaller one that sleeps those left" {
  var sample = family()
  sample.bookings[0].guests = people(2)
  sample.cabins[0] = sample.cabins[1]
  sample.promises.push(Promise { booking: 0, cabin: 0 })
  expect owed_in(sample) == (people(2), people(2))
}

test "guests who are now promised another cabin are kept there" {
  var sample = family()
  sample.bookings[0].guests = people(2)
  sample.promises.push(Promise { booking: 0, cabin: 1 })
  expect first_past(sample).legs[0].kept == [Share { cabin: 1, guests: people(2) }]
}

test "a move and an interruption are remembered even if their rows no longer stand" {
  var sample = lodge_of([(river, "double"), (river, "double")])
  book(edit sample, 0, river, span(1, 4), people(2))
  give(edit sample, 0, [0], span(1, 2), people(2))
  give(edit sample, 1, [0], span(2, 3), people(2))
  is_closed = each(false, true)
  if is_closed { close(edit sample, 0, 1, 2) }
  past = first_past(sample)
  expect past.legs.map(leg => leg.moves) == [[], [(0, 1)], []]
  expect past.interruptions == 2 and past.must_change == is_closed
}

test "a party's rows have to change if it has been renamed, though they still stand" {
  var sample = family()
  if edit sample.previous is some(previous) { previous[0].party = none }
  expect first_past(sample).must_change and owed_in(sample).0 == people(2, 1)
}
