import ./helpers/samples { book, close, garden, lodge_of, people, river, span, suite }
import ./lodge { Promise }

test "free cabins are given to those who are left out, and nobody else is shifted" {
  var sample = lodge_of(List.filled(4, (Size(river), "double")))
  book(edit sample, 0, river, span(1, 3), people(2))
  book(edit sample, 0, river, span(1, 3), people(2))
  book(edit sample, 0, river, span(1, 3), people(0, 1))
  booked = Season(sample)
  couple = Share { cabin: 3, guests: people(2), strand: 1 }
  mended = house_more(booked, Chart(booked), 0, Lodging(booked, 0, [[couple]]))
  expect mended.cost.shortfall.unplaced == 0 and mended.legs[0].has(couple)
}

// A couple is in cabin 0 for a night and then in cabin 1, and `closed` has cabins and their nights.
fn cabins_once_spared(closed: [(Size, Int)], is_promised: Bool) -> List<Size> {
  var sample = lodge_of([
    (river, "double"),
    (river, "double"),
    (garden, "double"),
    (suite, "single"),
    (suite, "double"),
  ])
  book(edit sample, 0, river, span(1, 2), people(2))
  book(edit sample, 0, river, span(2, 3), people(2))
  for (cabin, night) in closed { close(edit sample, cabin, night, night + 1) }
  if is_promised { sample.promises.push(Promise { booking: 1, cabin: 1 }) }
  booked = Season(sample)
  moving = Lodging(booked, 0, [
    [Share { cabin: 0, guests: people(2) }],
    [Share { cabin: 1, guests: people(2) }],
  ])
  spare_moves(booked, Chart(booked), 0, moving).legs.map(shares => shares[0].cabin)
}

test cabins_once_spared {
  [], false                       => [0, 0]
  [], true                        => [1, 1]
  [(0, 2)], false                 => [1, 1]
  [(0, 2), (1, 1)], false         => [4, 4]
  [(0, 2), (1, 1)], true          => [0, 1]
  [(0, 2), (1, 1), (4, 2)], false => [0, 1]
}
