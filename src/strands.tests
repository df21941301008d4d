import ./lodge { Promise }
import ./samples { book, garden, lodge_of, people, river, span }

fn strands_of(sample: Lodge) -> List<Strand> {
  by_party(sample, Calendar(sample)).values().flat_map(own => copy own)
}

// For each strand, the booking of each period.
fn joined(sample: Lodge) -> Text {
  "{strands_of(sample).map(strand => strand.groups.map(group => group.booking))}"
}

test "back-to-back bookings are joined, in whatever order they are listed" {
  var sample = lodge_of([])
  book(edit sample, 0, garden, span(30, 40), people(3))
  book(edit sample, 0, river, span(1, 30), people(2))
  expect joined(sample) == "[[1, 0]]"
  expect strands_of(sample)[0].groups.map(group => (group.guests, group.category))
    == [(people(2), river), (people(3), garden)]
}

test "bookings aren't joined across a gap, side by side, or between parties" {
  var sample = lodge_of([])
  book(edit sample, 0, river, span(1, 2), people(2))
  (party, dates) = each((0, span(3, 4)), (0, span(1, 2)), (1, span(2, 3)))
  book(edit sample, party, river, dates, people(2))
  expect joined(sample) == "[[0], [1]]"
}

test "when two rooms are both extended, like is joined to like" {
  var sample = lodge_of([(river, "double")])
  book(edit sample, 0, river, span(1, 2), people(2))
  book(edit sample, 0, river, span(1, 2), people(1))
  book(edit sample, 0, river, span(2, 3), people(1))
  book(edit sample, 0, river, span(2, 3), people(2))
  expect joined(sample) == "[[0, 3], [1, 2]]"

  sample.promises = [Promise { booking: 0, cabin: 0 }, Promise { booking: 2, cabin: 0 }]
  expect joined(sample) == "[[0, 2], [1, 3]]"
}

test "children with no adult make one strand, however others' dates cut it up" {
  var sample = lodge_of([])
  book(edit sample, 0, river, span(1, 4), people(0, 2))
  book(edit sample, 1, river, span(2, 3), people(2))
  expect joined(sample) == "[[0, 0, 0], [1]]"
}
