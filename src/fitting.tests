import ./lodge { Lodge, Promise }
import ./helpers/samples { book, close, garden, lake, lodge_of, people, river, span, suite }

// The cabins that the lodge's only stay gets on each of its legs.
fn fitted(sample: Lodge) -> Text {
  booked = Season(sample)
  var rng = random.new(each(0..3))
  "{best_fit(booked, Chart(booked), 0, edit rng).legs.map(shares => shares.map(share => share.cabin))}"
}

test "a stay gets the smallest cabin of its own category that sleeps it" {
  var sample =
    lodge_of([(suite, "double"), (river, "2 bunks"), (river, "single"), (river, "double")])
  book(edit sample, 0, river, span(1, 3), people(2))
  expect fitted(sample) == "[[3]]"
}

test "an upgrade is used before a move, and a move before a refusal" {
  var sample = lodge_of([
    (river, "double"),
    (river, "double"),
    (suite, "double"),
    (garden, "double"),
    (lake, "double"),
  ])
  book(edit sample, 0, river, span(1, 3), people(2))
  close(edit sample, 0, 2, 3)
  close(edit sample, 1, 1, 2)
  expect fitted(sample) == "[[2], [2]]"

  close(edit sample, 2, 1, 3)
  expect fitted(sample) == "[[0], [1]]"

  close(edit sample, 1, 2, 3)
  expect fitted(sample) == "[[0], []]"
}

test "a group is divided within its category before it is upgraded" {
  var sample = lodge_of([(suite, "2 doubles"), (river, "double"), (river, "double")])
  book(edit sample, 0, river, span(1, 3), people(2, 2))
  expect fitted(sample) == "[[1, 2]]"
}

test "a booking that runs on into a promised one starts in the promised cabin" {
  var sample = lodge_of([(river, "double"), (suite, "double")])
  book(edit sample, 0, river, span(1, 3), people(2))
  book(edit sample, 0, river, span(3, 5), people(2))
  sample.promises.push(Promise { booking: 1, cabin: 1 })
  expect fitted(sample) == "[[1], [1]]"
}

test "a promised cabin is used while it's open, even at the price of a move" {
  var sample = lodge_of([(river, "double"), (garden, "double")])
  book(edit sample, 0, river, span(1, 3), people(2))
  sample.promises.push(Promise { booking: 0, cabin: 1 })
  close(edit sample, 1, 1, 2)
  expect fitted(sample) == "[[0], [1]]"
}

test "a couple whose children come later is upgraded so as not to move" {
  var sample = lodge_of([(river, "double"), (river, "double"), (suite, "2 doubles")])
  book(edit sample, 0, river, span(1, 3), people(2))
  book(edit sample, 0, river, span(3, 5), people(2, 2))
  expect fitted(sample) == "[[2], [2]]"
}

test "a couple keeps its cabin when a friend joins it" {
  var sample = lodge_of([(river, "double"), (river, "3 singles")])
  book(edit sample, 0, river, span(1, 3), people(2))
  book(edit sample, 0, river, span(3, 5), people(3))
  close(edit sample, 1, 1, 3)
  expect fitted(sample) == "[[0], [0, 1]]"
}

test "children don't stay on in a cabin once their adults have gone" {
  var sample = lodge_of([(river, "2 bunks")])
  book(edit sample, 0, river, span(1, 2), people(1))
  book(edit sample, 0, river, span(1, 3), people(0, 2))
  expect fitted(sample) == "[[0, 0], []]"
}

test "part of a stay is refitted to match the nights on either side of it" {
  var sample = lodge_of(List.filled(3, (Size(river), "double")))
  for night in 0..3 {
    book(edit sample, 0, river, span(night, night + 1), people(2))
  }

  booked = Season(sample)
  var chart = Chart(booked), rng = random.new(each(0..3))
  legs: List<List<Share>> = List.filled(3, [Share { cabin: each(0..3), guests: people(2) }])
  chart.put(booked, 0, Lodging(booked, 0, legs))

  stretch = Periods { first: each(0, 1), end: 2 }
  chart.vacate(booked, 0, stretch)
  expect fit_stretch(booked, chart, 0, stretch, :thrifty, edit rng) == legs[stretch.first..2]
}
