import ./beds { Guests }
import ./helpers/samples { groups_of, lodge_of, people, river }

// Offers every group the cabins in order, and returns who ends up in each.
fn roomed(layouts: [Text], booked: [Guests]) -> List<Guests> {
  sample = lodge_of(layouts.map(layout => (river, layout)))
  groups = groups_of(booked.map(guests => (river, guests)))
  promised = groups.map(_ => List<Size>())
  home = Household { lodge: sample, groups, promised }
  cabins = List.filled_by(layouts.size, cabin => Size(cabin))
  shares = home.seat(enlarge(home, [], groups.map(_ => copy cabins))) else panic("they're fillable")
  cabins.map(cabin => dividing.headcount(shares.filter(share => share.cabin == cabin)))
}

test "two couples share out four children" {
  expect roomed(List.filled(4, "double"), [people(2), people(2), people(0, 4)])
    == List.filled(4, people(1, 1))
}

test "a cabin is given back or exchanged if a larger one does better" {
  expect roomed(["double", "2 bunks"], [people(2), people(0, 2)]) == [people(0), people(2, 2)]
  expect roomed(["double", "3 singles", "3 singles"], [people(2), people(0, 4)])
    == [people(0), people(1, 2), people(1, 2)]
}

type Few = Int where 0 <= it <= 3
type Layouts = List<(Few, Few)> where it.size <= 4

test "one booking's adults house another's children as well as their own" (
  layouts: Layouts,
  adults: Few,
  children: Few,
) {
  beds = layouts.map(((singles, child_beds)) => "{singles + 1} singles + {child_beds} child beds")
  cabins = lodge_of(beds.map(layout => (river, layout))).cabins
  all = List.filled_by(cabins.size, cabin => Size(cabin))
  housed = roomed(beds, [people(adults + 1), people(0, 2 * children + 1)])
  expect housed.sum(guests => guests.total())
    == dividing.most_housed(cabins, people(adults + 1, 2 * children + 1), [], all)
}

test "a promised room is kept before a wanted one, when there aren't adults for both" {
  sample = lodge_of([(river, "double"), (river, "double")])
  groups = groups_of([(river, people(2)), (river, people(0, 3))])
  promised: List<List<Size>> = [[1], []]
  expect fillable(Household { lodge: sample, groups, promised }, [Room { cabin: 0, host: 0 }])
    == [Room { cabin: 1, host: 0 }]
}
