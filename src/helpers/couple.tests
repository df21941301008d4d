// A lodge with one couple, for the tests of the chart and of what it costs.
import ../costing { Lodging }
import ../dividing { Share }
import ../lodge { Lodge }
import ../season { Season }
import ./samples { book, garden, give, lake, lodge_of, people, river, span, suite }

// A couple has booked the river for two nights and then for three more.
pub fn couple_lodge() -> Lodge {
  var sample = lodge_of([
    (river, "double"),
    (river, "double"),
    (suite, "king"),
    (garden, "double"),
    (lake, "double"),
  ])
  book(edit sample, 0, river, span(1, 3), people(2))
  book(edit sample, 0, river, span(3, 6), people(2))
  sample
}

pub fn couple_season() -> Season { Season(couple_lodge()) }

// The previous import has the couple in these cabins.
pub fn season_after(first: Size?, second: Size?) -> Season {
  var sample = Lodge { ..couple_lodge(), previous: [] }
  if first is some(cabin) and first == second {
    give(edit sample, cabin, [0, 1], span(1, 6), people(2))
  } else {
    if first is some(cabin) { give(edit sample, cabin, [0], span(1, 3), people(2)) }
    if second is some(cabin) { give(edit sample, cabin, [1], span(3, 6), people(2)) }
  }

  Season(sample)
}

pub fn couple_in(first: Size?, second: Size?, booked: Season = couple_season()) -> Lodging {
  legs = [first, second].map(cabin => {
    if cabin is some(named) { [Share { cabin: named, guests: people(2) }] } else { List<Share>() }
  })

  Lodging(booked, 0, legs)
}
