import ./helpers/samples { book, close, lodge_of, people, river, span }
import ./lodge { Lodge, Promise }
import ./search

fn moves_in(sample: Lodge) -> List<ListedMove> {
  booked = Season(sample)
  list(booked, search.arrange(booked))
}

test "a move is listed on the day that it happens" {
  var sample = lodge_of([(river, "double"), (river, "double")])
  book(edit sample, 0, river, span(1, 6), people(1, 1))
  close(edit sample, 0, 4, 9)
  close(edit sample, 1, 0, 4)
  expect moves_in(sample)
    == [ListedMove { party: 0, day: 4, from: 0, to: 1, guests: people(1, 1), bookings: [0] }]
}

test "a move is listed when two bookings run on as one" {
  var sample = lodge_of([(river, "double"), (river, "double"), (river, "double")])
  book(edit sample, 0, river, span(1, 3), people(2))
  book(edit sample, 0, river, span(1, 3), people(2))
  book(edit sample, 0, river, span(3, 5), people(4))
  close(edit sample, 2, 1, 3)
  close(edit sample, 1, 3, 5)
  sample.promises.push(Promise { booking: 0, cabin: 0 })
  expect moves_in(sample)
    == [ListedMove { party: 0, day: 3, from: 1, to: 2, guests: people(2), bookings: [1, 2] }]
}

test "it's no move when one party leaves as another arrives" {
  var sample = lodge_of([(river, "double"), (river, "double")])
  book(edit sample, 0, river, span(1, 3), people(2))
  book(edit sample, 1, river, span(3, 5), people(2))
  close(edit sample, 0, 3, 5)
  close(edit sample, 1, 1, 3)
  expect moves_in(sample) == []
}

test "nobody moves needlessly when two bookings run on as one, or one as two" {
  var sample = lodge_of([(river, "double"), (river, "double"), (river, "double")])
  (apart, together) = each((span(1, 3), span(3, 5)), (span(3, 5), span(1, 3)))
  book(edit sample, 0, river, apart, people(2))
  book(edit sample, 1, river, apart, people(2))
  book(edit sample, 1, river, apart, people(2))
  book(edit sample, 1, river, together, people(4))
  expect moves_in(sample) == []
}
