import ./beds { Guests }
import ./helpers/samples { book, garden, lodge_of, people, river, span }

// The guests and category of each leg of each stay.
fn drafted(sample: Lodge) -> List<List<(Guests, Size)>> {
  season_for(Season(sample)).stays.map(stay => {
    stay.legs.map(leg => (leg.groups[0].guests, leg.groups[0].category))
  })
}

test "children booked on their own join their party's adults while those are there" {
  var sample = lodge_of([])
  book(edit sample, 0, garden, span(1, 3), people(2))
  book(edit sample, 0, river, span(2, 4), people(0, 2))
  book(edit sample, 1, river, span(3, 4), people(2))
  expect drafted(sample) == [[(people(2), garden), (people(2, 2), river)], [(people(2), river)]]
}

test "children join the adults who stay longest, and then those with fewest children to mind" {
  var sample = lodge_of([])
  book(edit sample, 0, river, span(1, 2), people(4))
  book(edit sample, 0, river, span(1, 3), people(2, 1))
  book(edit sample, 0, river, span(1, 3), people(2))
  book(edit sample, 0, river, span(1, 3), people(0, 2))
  expect drafted(sample).map(legs => legs.map(((guests, _)) => guests))
    == [[people(4)], [people(2, 1), people(2, 1)], [people(2, 2), people(2, 2)]]
}
