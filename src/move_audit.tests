import ./audit
import ./helpers/samples { book, lodge_of, part_of, people, river, row_of, span }

fn doubles() -> Lodge { lodge_of(List.filled(4, (Size(river), "double"))) }

fn couple(booking: Size, cabin: Size, first: Int, end: Int) -> Placement {
  row_of(cabin, [part_of(booking, span(first, end), people(2))])
}

fn move(from: Size, to: Size, bookings: List<Size>) -> ListedMove {
  ListedMove { party: 0, day: 3, from, to, guests: people(2), bookings }
}

test "a move has to be listed with its party, day, cabins and guests" {
  var sample = doubles()
  book(edit sample, 0, river, span(1, 5), people(2))
  placements: List<Placement> = [couple(0, 0, 1, 3), couple(0, 1, 3, 5)]
  expect not audit.passes(sample, Plan { placements })

  listed = ListedMove {
    party: each(0, 1),
    day: each(2, 3),
    from: each(0, 1, 2),
    to: each(0, 1, 2),
    guests: each(people(1), people(2), people(2, 1)),
    bookings: each([0], []),
  }

  expect audit.passes(sample, Plan { placements, moves: [listed] }) == (listed == move(0, 1, [0]))
}

test "a move has to be listed when two bookings run on as one" {
  var sample = doubles()
  for _ in 0..2 { book(edit sample, 0, river, span(1, 3), people(2)) }
  book(edit sample, 0, river, span(3, 5), people(4))
  cabin = each(1, 2)
  placements: List<Placement> = [
    couple(0, 0, 1, 3),
    couple(1, 1, 1, 3),
    couple(2, 0, 3, 5),
    couple(2, cabin, 3, 5),
  ]
  expect audit.passes(sample, Plan { placements }) == (cabin == 1)
  expect audit.passes(sample, Plan { placements, moves: [move(1, 2, [1, 2])] }) == (cabin == 2)
}

test "two of a party's bookings can't swap cabins unannounced" {
  var sample = doubles()
  for _ in 0..2 { book(edit sample, 0, river, span(1, 5), people(2)) }
  placements: List<Placement> = [
    couple(0, 0, 1, 3),
    couple(1, 1, 1, 3),
    couple(0, 1, 3, 5),
    couple(1, 0, 3, 5),
  ]
  expect not audit.passes(sample, Plan { placements })
  expect audit.passes(sample, Plan { placements, moves: [move(0, 1, [0]), move(1, 0, [1])] })
}
