import ./beds { Guests }
import ./lodge { Closure, Promise }
import ./helpers/samples { book, groups_of, lodge_of, people, river, span }

test "a closure comes before a promise, and an earlier promise before a later one" {
  var sample = lodge_of([(river, "double")])
  book(edit sample, 0, river, span(1, 4), people(2))
  book(edit sample, 1, river, span(2, 5), people(2))
  book(edit sample, 2, river, span(5, 6), people(2))
  sample.closures.push(Closure { cabin: 0, nights: span(3, 4) })
  sample.promises = [Promise { booking: 1, cabin: 0 }, Promise { booking: 0, cabin: 0 }]
  available = Availability(sample, Calendar(sample))
  expect List.filled_by(5, period => available.status(period, 0))
    == [Status.held(1), :held(0), :closed, :held(0), :open]
}

// The guests are promised a double, then another double, and then a cabin that sleeps four.
fn filled_by(guests: Guests) -> Text {
  var sample = lodge_of([(river, "2 bunks"), (river, "double"), (river, "double")])
  book(edit sample, 0, river, span(1, 2), guests)
  for cabin in [2, 1, 0] { sample.promises.push(Promise { booking: 0, cabin }) }
  leg = Leg { groups: groups_of([(river, guests)]) }
  "{Availability(sample, Calendar(sample)).promised_to(sample, leg, 0)[0]}"
}

test filled_by {
  people(3)    => "[2, 1, 0]"
  people(2)    => "[2, 1]"
  people(2, 3) => "[2, 0]"
  people(1, 2) => "[0]"
  people(1, 4) => "[]"
  people(0, 1) => "[]"
}
