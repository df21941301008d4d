import ./helpers/samples { book, garden, give, lodge_of, people, river, span }
import ./lodge { Promise }

fn strands_of(sample: Lodge) -> List<Strand> {
  by_party(sample, Calendar(sample)).values().flat_map(own => copy own)
}

// For each strand, the booking of each period.
fn joined(sample: Lodge) -> Text {
  "{strands_of(sample).map(strand => strand.booked.map(own => own.booking))}"
}

test "back-to-back bookings are joined, in whatever order they are listed" {
  var sample = lodge_of([])
  book(edit sample, 0, garden, span(30, 40), people(3))
  book(edit sample, 0, river, span(1, 30), people(2))
  expect joined(sample) == "[[1, 0]]"
  expect strands_of(sample)[0].booked.map(own => (own.guests, own.category))
    == [(people(2), river), (people(3), garden)]
}

test "bookings aren't joined across a gap, side by side, or between parties" {
  var sample = lodge_of([])
  book(edit sample, 0, river, span(1, 2), people(2))
  (party, dates) = each((0, span(3, 4)), (0, span(1, 2)), (1, span(2, 3)))
  book(edit sample, party, river, dates, people(2))
  expect joined(sample) == "[[0], [1]]"
}

test "when two rooms are both extended, like is joined to like" {
  var sample = lodge_of([(river, "double")])
  book(edit sample, 0, river, span(1, 2), people(2))
  book(edit sample, 0, river, span(1, 2), people(1))
  book(edit sample, 0, river, span(2, 3), people(1))
  book(edit sample, 0, river, span(2, 3), people(2))
  expect joined(sample) == "[[0, 3], [1, 2]]"

  sample.promises = [Promise { booking: 0, cabin: 0 }, Promise { booking: 2, cabin: 0 }]
  expect joined(sample) == "[[0, 2], [1, 3]]"
}

test "children with no adult make one strand, however others' dates cut it up" {
  var sample = lodge_of([])
  book(edit sample, 0, river, span(1, 4), people(0, 2))
  book(edit sample, 1, river, span(2, 3), people(2))
  expect joined(sample) == "[[0, 0, 0], [1]]"
}

// Ways to type the contacts of two people. The first list is for a contact that isn't known.
const spellings: List<List<Text>> = [
  ["", " ", "\u{a0}"],
  ["ana@example.org", "Ana@Example.org", " ana@example.org\u{a0}"],
  ["joão@example.org", "JOÃO@example.org"],
]

type Person = Int where 0 <= it <= 2
data Room { person: Person, spelling: u8, is_single: Bool, is_garden: Bool }
type Rooms = List<Room> where it.size <= 6

test "who stays on depends on whose contacts are known, and not on how they are typed" (
  rooms: Rooms,
) {
  var typed = lodge_of([])
  for at, room in rooms {
    (category, adults) =
      (if room.is_garden { garden } else { river }, if room.is_single { 1 } else { 2 })
    book(edit typed, 0, category, span(at % 2, at % 2 + 1), people(adults))
  }

  var known = copy typed
  for at, room in rooms {
    ways = spellings[room.person][..]
    typed.bookings[at].contact = ways[room.spelling % ways.size]
    known.bookings[at].contact = if room.person == 0 { "stranger {at}" } else { ways[0] }
  }

  expect joined(typed) == joined(known)
}

test "a contact tells who stays on before a headcount does" {
  var sample = lodge_of([])
  book(edit sample, 0, river, span(1, 2), people(2))
  book(edit sample, 0, river, span(1, 2), people(1))
  book(edit sample, 0, river, span(2, 3), people(2))
  sample.bookings[1].contact = "ana@example.org"
  sample.bookings[2].contact = each(spellings[1])
  expect joined(sample) == "[[0], [1, 2]]"
}

// Two rooms end as a third begins. The first has the third's contact and headcount.
fn two_rooms_and_one() -> Lodge {
  var sample = lodge_of([(river, "2 bunks"), (river, "2 bunks")])
  book(edit sample, 0, river, span(1, 2), people(2))
  book(edit sample, 0, river, span(1, 2), people(1))
  book(edit sample, 0, river, span(2, 3), people(2))
  for at in [0, 2] { sample.bookings[at].contact = "ana" }
  sample
}

test "a previous row tells who stays on after a promised cabin, and before a contact" {
  var sample = two_rooms_and_one()
  give(edit sample, 1, [1, 2], span(1, 3), people(1))
  expect joined(sample) == "[[0], [1, 2]]"

  sample.promises = [Promise { booking: 0, cabin: 0 }, Promise { booking: 2, cabin: 0 }]
  expect joined(sample) == "[[0, 2], [1]]"
}

test "a stay that ran on in a second row isn't split for a new room with a closer headcount" {
  var sample = two_rooms_and_one()
  give(edit sample, 1, [1], span(1, 2), people(1))
  give(edit sample, 1, [2], span(2, 3), people(2))
  expect joined(sample) == "[[0, 2], [1]]"

  sample.bookings[1].contact = "ana"
  expect joined(sample) == "[[0], [1, 2]]"

  // The next run has a row for the new room too, and has to agree.
  give(edit sample, 0, [0], span(1, 2), people(2))
  expect joined(sample) == "[[0], [1, 2]]"
}

test "a guess at who stays on goes by the references, unless the previous import shows it" {
  var sample = lodge_of([(river, "double"), (river, "double")])
  for _ in 0..2 { book(edit sample, 0, river, span(1, 2), people(2)) }
  book(edit sample, 0, river, span(2, 3), people(1))
  sample.bookings[0].reference = "B10"
  expect joined(sample) == "[[0], [1, 2]]"

  for cabin in 0..2 { give(edit sample, cabin, [cabin], span(1, 2), people(2)) }
  give(edit sample, 0, [2], span(2, 3), people(1))
  expect joined(sample) == "[[0, 2], [1]]"
}

test "the stay column tells who stays on after a previous row, and before a contact" {
  var sample = two_rooms_and_one()
  sample.previous_strands = [[1, 2]]
  expect joined(sample) == "[[0], [1, 2]]"

  give(edit sample, 0, [0, 2], span(1, 3), people(2))
  expect joined(sample) == "[[0, 2], [1]]"
}
