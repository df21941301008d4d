// What a second run does with everyday corrections.
import ./helpers/runs { rows_after }
import ./helpers/samples { book, close, give, lodge_of, people, river, span, suite }
import ./lodge { Lodge, Promise }
import ./plan
import ./planner

// Ana and her child were in C0, which has just the two beds. Their friend is alone in C1, and
// another party has C2. Only C2 would sleep Ana's family if it grew.
fn ana_and_friend() -> Lodge {
  var sample =
    lodge_of([(river, "double"), (river, "double"), (river, "3 singles"), (river, "double")])
  for guests in [people(1), people(0, 1), people(1)] {
    book(edit sample, 0, river, span(1, 3), guests)
  }

  book(edit sample, 1, river, span(1, 3), people(2))
  give(edit sample, 0, [0, 1], span(1, 3), people(1, 1))
  give(edit sample, 1, [2], span(1, 3), people(1))
  give(edit sample, 2, [3], span(1, 3), people(2))
  sample
}

test "another party is switched to keep children with their adults" {
  var sample = ana_and_friend()
  sample.bookings[1].guests = people(0, 2)
  rows = rows_after(sample)
  expect rows.size == 3 and rows.has((0, 1, people(1))) and rows.has((0, 2, people(1, 2)))
}

test "but a child goes to other adults if that houses more" {
  var sample = ana_and_friend()
  sample.bookings[1].guests = people(0, 2)
  sample.bookings[3].guests = people(3)
  close(edit sample, 3, 1, 3)
  expect rows_after(sample) == [(0, 0, people(1, 1)), (0, 1, people(1, 1)), (1, 2, people(3))]
}

test "a child stays with the same adults when their dates all change" {
  var sample = ana_and_friend()
  for at in 0..3 { sample.bookings[at].nights = span(5, 7) }
  sample.bookings[each(0, 2)].contact = "planner"
  sample.bookings[1].contact = "planner"
  rows = planner.make_plan(sample).placements
  expect rows.any(row => plan.bookings_of(row.parts) == [0, 1])
}

test "a child follows their adults to a cabin that those are now promised" {
  var sample = ana_and_friend()
  sample.promises.push(Promise { booking: 0, cabin: 3 })
  expect rows_after(sample) == [(0, 1, people(1)), (1, 2, people(2)), (0, 3, people(1, 1))]
}

// Ana is in C0, and friends of hers are in C1. She now books a child, who is B2.
fn ana_books_a_child(cabins: [(Size, Text)]) -> Lodge {
  var sample = lodge_of(cabins)
  for guests in [people(2), people(2), people(0, 1)] {
    book(edit sample, 0, river, span(1, 3), guests)
  }

  for at in 0..2 { give(edit sample, at, [at], span(1, 3), people(2)) }
  sample.bookings[0].contact = "ana"
  sample.bookings[2].contact = "Ana"
  sample
}

const double: (Size, Text) = (river, "double")
const triple: (Size, Text) = (river, "double + child bed")

// The bookings in each cabin that's in use.
fn company_after(sample: Lodge) -> Text {
  rows = planner.make_plan(sample).placements.sorted_by(row => row.cabin)
  rows.map(row => "C{row.cabin}: {sample.references(plan.bookings_of(row.parts))}").join(", ")
}

test "a new child's parent takes a free cabin, or else trades with others of the party" {
  expect company_after(ana_books_a_child([double, triple, triple])) == "C1: B1, C2: B0 + B2"
  expect company_after(ana_books_a_child([double, triple])) == "C0: B1, C1: B0 + B2"
}

test "a child stays with friends who had them, or if their contact is nobody's" {
  var sample = ana_books_a_child([triple, triple])
  match each(0..3) {
    0 => if edit sample.previous is some(previous) {
      previous[1].bookings.push(2)
      previous[1].guests = people(2, 1)
    }
    1 => {
      sample = ana_books_a_child([double, triple, triple])
      sample.bookings[2].contact = "rui"
    }
    else => {
      sample = ana_books_a_child([double, triple, triple])
      for edit booking in sample.bookings { booking.contact = "" }
    }
  }

  expect company_after(sample) == "C0: B0, C1: B1 + B2"
}

type Obstacle = promise | move | other_party | upgrade

test "a promise, a move, another party's row and an upgrade come before a new child's contact" {
  var sample = ana_books_a_child([double, triple, triple])
  sample.promises.push(Promise { booking: 1, cabin: 1 })
  match each(Obstacle.all) {
    :promise => sample.promises.push(Promise { booking: 2, cabin: 1 })
    :move => {
      sample.bookings[0].nights = span(0, 3)
      close(edit sample, 2, 0, 1)
    }
    :other_party => {
      book(edit sample, 1, river, span(1, 4), people(2))
      give(edit sample, 2, [3], span(1, each(3, 4)), people(2))
    }
    :upgrade => sample.cabins[2].category = suite
  }

  expect company_after(sample).starts_with("C0: B0, C1: B1 + B2")
}

test "another party that is just as new leaves a family the cabin that it needs" {
  var sample = ana_books_a_child([double, triple, triple])
  sample.promises.push(Promise { booking: 1, cabin: 1 })
  book(edit sample, 1, river, span(0, 4), people(2))
  expect company_after(sample) == "C0: B3, C1: B1, C2: B0 + B2"
}

test "no upgrade is taken back to pay for one that would put a child with their parent" {
  var sample =
    ana_books_a_child([double, triple, (suite, "double"), (suite, "double + child bed"), double])
  sample.promises.push(Promise { booking: 1, cabin: 1 })
  book(edit sample, 0, river, span(1, 3), people(2))
  give(edit sample, 2, [3], span(1, 3), people(2))
  expect company_after(sample) == "C0: B0, C1: B1 + B2, C2: B3"
}
