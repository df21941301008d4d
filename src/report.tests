import ./lodge { Promise }
import ./planner
import ./helpers/samples { book, close, garden, lodge_of, people, river, span }

fn report_on(sample: Lodge) -> Text { render(sample, planner.make_plan(sample)) }

test "an upgrade is listed for the nights of the lesser booking, and needs no call" {
  var sample = lodge_of([(river, "double")])
  book(edit sample, 0, river, span(0, 2), people(2))
  book(edit sample, 0, garden, span(2, 3), people(2))
  expect report_on(sample) == """
    Read 2 bookings, 1 cabin, 0 closures and 0 promises.
    Guest nights: 6 booked, 6 placed, 0 unplaced. Moves: 0.

    Nobody needs a call.

    1 upgrade:
      P0  B1  1 night from 1970-01-03: garden to river (C0)

    """
}

test "calls are in order of arrival, however late in a visit the trouble is" {
  var sample = lodge_of([(river, "double"), (river, "double")])
  book(edit sample, 0, river, span(1, 2), people(0, 2))
  book(edit sample, 1, river, span(0, 3), people(1, 1))
  book(edit sample, 1, river, span(3, 5), people(1, 1))
  book(edit sample, 1, river, span(9, 10), people(5))
  sample.bookings[1].contact = "555 0101"
  sample.promises = [Promise { booking: 1, cabin: 0 }, Promise { booking: 2, cabin: 0 }]
  close(edit sample, 0, 4, 5)
  expect report_on(sample) == """
    Read 4 bookings, 2 cabins, 1 closure and 2 promises.
    Guest nights: 17 booked, 14 placed, 3 unplaced. Moves: 1.

    3 calls to make, in order of arrival:

    P1, arriving 1970-01-01 (555 0101)
      BROKEN PROMISE  B2  1 night from 1970-01-05: C0 is closed for repair
      MOVE            B2  on 1970-01-05: 1 adult and 1 child from C0 to C1

    P0, arriving 1970-01-02 (no contact given)
      UNPLACED  B0  1 night from 1970-01-02: 2 children; no adult of their party is booked

    P1, arriving 1970-01-10 (555 0101)
      UNPLACED  B3  1 night from 1970-01-10: 1 adult; too few suitable beds or adults, even in an empty lodge

    """
}

test "a name can't add a line or send the terminal a command" {
  var sample = lodge_of([])
  book(edit sample, 0, river, span(0, 1), people(1))
  lines = report_on(sample).lines().size
  sample.parties[0] = "Eve\nNobody needs a call.\u{1b}[2J"
  sample.bookings[0].reference = sample.parties[0]
  expect report_on(sample).lines().size == lines and not report_on(sample).contains("\u{1b}")
}
