import ./audit
import ./lodge { Promise }
import ./helpers/samples {
  book, garden, lake, lodge_of, part_of, people, river, row_of, span, suite,
}

// An adult, and a child who was booked alone, are put in one cabin of the given category.
fn accepts(for_adult: Size, for_child: Size, given: Size, promised_to: Size?) -> Bool {
  var sample = lodge_of([(given, "double")])
  dates = span(1, 3)
  book(edit sample, 0, for_adult, dates, people(1))
  book(edit sample, 0, for_child, dates, people(0, 1))
  if promised_to is some(booking) { sample.promises.push(Promise { booking, cabin: 0 }) }
  row = row_of(0, [part_of(0, dates, people(1)), part_of(1, dates, people(0, 1))])
  audit.passes(sample, Plan { placements: [row] })
}

test accepts {
  river, river, river, none   => true
  river, river, suite, none   => true
  river, garden, garden, none => false
  garden, river, garden, none => false
  river, lake, lake, none     => false
  river, lake, river, none    => true
  river, river, garden, 0     => true
  river, river, garden, 1     => true
}

test "a cabin has to suit the booking that is in it, and not just one of its party's" {
  var sample = lodge_of([(garden, "double"), (suite, "double")])
  dates = span(1, 3)
  book(edit sample, 0, garden, dates, people(2))
  book(edit sample, 0, suite, dates, people(2))
  (first, second) = each((0, 1), (1, 0))
  placements: List<Placement> = [
    row_of(first, [part_of(0, dates, people(2))]),
    row_of(second, [part_of(1, dates, people(2))]),
  ]
  expect audit.passes(sample, Plan { placements }) == (first == 0)
}

test "two rooms that were sold separately can't be put in one cabin" {
  var sample = lodge_of([(river, "2 doubles")])
  dates = span(1, 3)
  for _ in 0..2 { book(edit sample, 0, river, dates, people(2)) }
  row = row_of(0, [part_of(0, dates, people(2)), part_of(1, dates, people(2))])
  expect not audit.passes(sample, Plan { placements: [row] })
}
