import ./samples { book, lodge_of, people, river, span }

test "free cabins are given to those who are left out, and nobody else is shifted" {
  var sample = lodge_of(List.filled(4, (Size(river), "double")))
  book(edit sample, 0, river, span(1, 3), people(2))
  book(edit sample, 0, river, span(1, 3), people(2))
  book(edit sample, 0, river, span(1, 3), people(0, 1))
  booked = Season(sample)
  couple = Share { cabin: 3, guests: people(2), strand: 1 }
  mended = house_more(booked, Chart(booked), 0, Lodging(booked, 0, [[couple]]))
  expect mended.cost.unplaced_nights == 0 and mended.legs[0].has(couple)
}
