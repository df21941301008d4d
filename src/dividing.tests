import ./beds { Beds }
import ./helpers/samples { lodge_of, people, river }

fn cabins_of(layouts: [Text]) -> List<Cabin> {
  lodge_of(layouts.map(layout => (river, layout))).cabins
}

// Offers the cabins in order, and returns who ends up in each.
fn divided(layouts: [Text], guests: Guests) -> List<Guests> {
  cabins = cabins_of(layouts)
  offered = List.filled_by(cabins.size, cabin => Size(cabin))
  shares = divide(cabins, guests, choose(cabins, guests, [], offered), [])
  offered.map(cabin => guests_in(shares, cabin))
}

test divided {
  ["double", "double"], people(2)               => [people(2), people(0)]
  ["double", "double"], people(2, 2)            => [people(1, 1), people(1, 1)]
  ["single", "double"], people(2)               => [people(0), people(2)]
  ["2 bunks", "2 bunks"], people(6)             => [people(3), people(3)]
  ["double", "double", "2 bunks"], people(1, 3) => [people(0), people(0), people(1, 3)]
  ["double", "double"], people(1, 3)            => [people(0), people(0)]
  ["double", "double"], people(2, 3)            => [people(1, 1), people(0)]
  ["double"], people(0, 2)                      => [people(0)]
}

test "guests stay where they were when another cabin changes" {
  cabins = cabins_of(["2 bunks", "2 bunks", "2 bunks"])
  staying = Share { cabin: 1, guests: people(1, 3) }
  before = [Share { cabin: 0, guests: people(3) }, staying]
  expect divide(cabins, people(4, 3), [2, 1], before)
    == [staying, Share { cabin: 2, guests: people(3) }]
}

type Few = Int where 0 <= it <= 4
data Layout { extra_adults: Few, child_beds: Few }
type Layouts = List<Layout> where it.size <= 4

// Tries every headcount in every cabin, and returns the fewest guests that can be left over.
fn fewest_left(cabins: [Cabin], left: Guests) -> Int? {
  first = cabins.first() else {
    return if left.children > 0 and left.adults == 0 { none } else { left.total() }
  }

  var fewest = fewest_left(cabins[1..], left)
  for adults in 1..=min(left.adults, first.beds.adult_places) {
    for children in 0..=min(left.children, first.beds.places - adults) {
      count = fewest_left(cabins[1..], people(left.adults - adults, left.children - children))
      if count is some(n) { fewest = min(n, fewest else n) }
    }
  }

  fewest
}

test "as many are housed as by trying every division" (
  layouts: Layouts,
  adults: Few,
  children: Few,
) {
  guests = people(adults + 1, 2 * children)
  cabins = layouts.map(layout => {
    adult_places = 1 + layout.extra_adults
    Cabin {
      name: "",
      category: 0,
      beds: Beds { adult_places, places: adult_places + layout.child_beds },
    }
  })

  offered = List.filled_by(cabins.size, cabin => Size(cabin))
  shares = divide(cabins, guests, choose(cabins, guests, [], offered), [])
  expect shares.all(
    share => share.guests.adults > 0 and cabins[share.cabin].beds.can_sleep(share.guests)
  )
  expect fewest_left(cabins, guests) == guests.total() - shares.sum(share => share.guests.total())
}
