// What a second run does with everyday corrections.
import ./beds { Guests }
import ./lodge { Lodge, Promise }
import ./nights
import ./planner
import ./samples { book, close, garden, give, lodge_of, people, river, span, suite }

// The party, cabin and guests of each row of the new import.
fn rows_after(sample: Lodge) -> List<(Size, Size, Guests)> {
  rows = planner.make_plan(sample).placements.sorted_by(row => (row.nights.first, row.cabin))
  rows.map(row => (row.party, row.cabin, row.guests))
}

test "a party keeps its upgrade though its name or dates are corrected" {
  var sample = lodge_of([(river, "double"), (suite, "double")])
  book(edit sample, 0, river, each(span(2, 5), span(1, 5), span(2, 4), span(3, 7)), people(2))
  give(edit sample, 1, [0], span(2, 5), people(2))
  if each(false, true) and edit sample.previous is some(previous) { previous[0].party = none }
  expect rows_after(sample) == [(0, 1, people(2))]
}

test "a family that outgrows its cabin gets a larger one" {
  var sample = lodge_of([(river, "double"), (river, "double"), (river, "double + child bed")])
  book(edit sample, 0, river, span(1, 3), people(2, 1))
  give(edit sample, 0, [0], span(1, 3), people(2))
  expect rows_after(sample) == [(0, 2, people(2, 1))]
}

test "a group that shrinks keeps the row that still fits it" {
  var sample = lodge_of(List.filled(3, (Size(river), "double")))
  book(edit sample, 0, river, span(1, 3), people(2))
  give(edit sample, 1, [0], span(1, 3), people(1))
  give(edit sample, 2, [0], span(1, 3), people(2))
  expect rows_after(sample) == [(0, 2, people(2))]
}

test "a group that loses one cabin keeps its other rows as they were" {
  var sample = lodge_of(List.filled(5, (Size(river), "double")))
  book(edit sample, 0, river, span(1, 3), people(5))
  for (cabin, adults) in [(1, 1), (2, 2), (3, 2)] {
    give(edit sample, cabin, [0], span(1, 3), people(adults))
  }

  close(edit sample, 2, 1, 3)
  rows = rows_after(sample)
  expect rows.size == 3 and rows.has((0, 1, people(1))) and rows.has((0, 3, people(2)))
}

test "a family with one more child comes before newcomers, but not before those who can stay put" {
  var sample = lodge_of([(garden, "double"), (river, "2 bunks")])
  book(edit sample, 0, garden, span(1, 3), people(1, 2))
  give(edit sample, 0, [0], span(1, 3), people(1, 1))
  book(edit sample, 1, river, span(1, 3), people(4))
  expect rows_after(sample) == [(0, 1, people(1, 2))]

  give(edit sample, 1, [1], span(1, 3), people(1))
  expect rows_after(sample) == [(1, 1, people(4))]
}

test "a lesser cabin is only kept if it's recorded as a promise" {
  var sample = lodge_of([(garden, "double"), (river, "double")])
  book(edit sample, 0, river, span(1, 3), people(2))
  give(edit sample, 0, [0], span(1, 3), people(2))
  expect rows_after(sample) == [(0, 1, people(2))]

  sample.promises.push(Promise { booking: 0, cabin: 0 })
  expect rows_after(sample) == [(0, 0, people(2))]
}

test "a family that was moved into two cabins stays in its own once that is free" {
  var sample = lodge_of([(river, "2 bunks"), (river, "double"), (river, "double")])
  book(edit sample, 0, river, span(1, 5), people(2, 2))
  give(edit sample, 0, [0], span(1, 3), people(2, 2))
  for cabin in 1..3 {
    give(edit sample, cabin, [0], span(3, 5), people(1, 1))
    close(edit sample, cabin, 1, 3)
  }

  expect rows_after(sample) == [(0, 0, people(2, 2))]
}

test "a previous row may run from the first date to the last, with any headcount" {
  var sample = lodge_of([(river, "double"), (river, "double")])
  book(edit sample, 0, river, span(1, 3), people(2))
  give(edit sample, 1, [0], span(nights.earliest, 2_932_896), people(65_535, 65_535))
  expect rows_after(sample) == [(0, 1, people(2))]
}
