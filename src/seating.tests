import random
import ./stays
import ./helpers/samples { garden, groups_of, lodge_of, people, river, suite }

fn rooms_of(hosts: [Size]) -> List<Room> {
  List.filled_by(hosts.size, cabin => Room { cabin, host: hosts[cabin] })
}

// Everything is in one category, and `hosts` has a group for each cabin. Returns who is in each.
fn seated(layouts: [Text], hosts: [Size], booked: [Guests]) -> List<Guests>? {
  sample = lodge_of(layouts.map(layout => (river, layout)))
  groups = groups_of(booked.map(guests => (river, guests)))
  promised = groups.map(_ => List<Size>())
  shares = try Household { lodge: sample, groups, promised }.seat(rooms_of(hosts))
  List.filled_by(hosts.size, cabin => dividing.headcount(shares.filter(own => own.cabin == cabin)))
}

test seated {
  ["double", "double"], [0, 1], [people(1), people(1), people(0, 2)] => [people(1, 1), people(1, 1)]
  ["double"], [0], [people(2), people(0, 1)]                         => [people(1, 1)]
  ["double"], [0], [people(1), people(0, 2)]                         => none
  ["double"], [0], [people(1), people(1), people(0, 2)]              => [people(1, 1)]
  ["double", "double"], [0, 0], [people(1), people(0, 1)]            => none
  ["double", "double"], [0, 1], [people(1, 2), people(1)]            => none
}

test "children only sleep in a lesser cabin than they booked if it was promised" {
  sample = lodge_of([(garden, "2 bunks"), (suite, "double")])
  groups = groups_of([(garden, people(3)), (suite, people(0, 2))])
  is_promised = each(false, true)
  promised: List<List<Size>> = [if is_promised { [0] } else { [] }, []]
  shares =
    Household { lodge: sample, groups, promised }.seat(rooms_of([0, 0])) else panic("it fits")
  expect shares.any(share => share.cabin == 0 and share.strand == 1) == is_promised
  expect dividing.headcount(shares) == if is_promised { people(3, 2) } else { people(2, 1) }
}

type Few = Int where 0 <= it <= 2
data Booked { category: Few, adults: Few, children: Few }
data Offered { category: Few, extra_adults: Few, child_beds: Few, host: Few }
type Offers = List<Offered> where it.size <= 3

// Tries every headcount of every group in every room, from the `step`th of those pairs on.
fn fewest_left(home: Household, rooms: [Room], step: Size, room: Guests, left: [Guests]) -> Int? {
  (at, index) = (step / left.size, step % left.size)
  if at == rooms.size {
    is_safe = every group, guests in left {
      came_alone = home.groups[group].guests.adults == 0
      guests.children == 0
        or guests.adults > 0
        or (came_alone and left.any(any_left => any_left.adults > 0))
    }

    return if is_safe { left.sum(guests => guests.total()) } else { none }
  }

  (cabin, group) = (home.lodge.cabins[rooms[at].cabin], home.groups[index])
  is_host = rooms[at].host == index
  ranks = home.lodge.categories.map(category => category.rank)
  may_join = group.guests.adults == 0 and ranks[cabin.category] >= ranks[group.category]
  var fewest: Int? = none
  (fewest_adults, spare) = if is_host { (1, left[index].adults) } else { (0, 0) }
  for adults in fewest_adults..=spare {
    for children in 0..=if is_host or may_join { left[index].children } else { 0 } {
      fuller = people(adults, children).plus(if index == 0 { people(0) } else { room })
      if not cabin.beds.can_sleep(fuller) { continue }
      var rest = copy left
      rest[index] = left[index].without(people(adults, children))
      if fewest_left(home, rooms, step + 1, fuller, rest) is some(count) {
        fewest = min(count, fewest else count)
      }
    }
  }

  fewest
}

test "as many are seated as by trying every way, and then nobody has to shift" (
  booked: [Booked; 4],
  offers: Offers,
) {
  sample = lodge_of(offers.map(row => {
    (Size(row.category), "{1 + row.extra_adults} singles + {row.child_beds} child beds")
  }))

  groups = groups_of(List.filled_by(4, at => {
    row = booked[at]
    (
      Size(row.category),
      if at < 2 { people(1 + row.adults, row.children) } else { people(0, 1 + row.children) },
    )
  }))

  promised = groups.map(_ => List<Size>())
  home = Household { lodge: sample, groups, promised }
  rooms = rooms_of(offers.map(row => Size(row.host % 2)))
  everyone = groups.map(group => group.guests)
  fewest = fewest_left(home, rooms, 0, people(0), everyone)
  shares = home.seat(rooms) else {
    expect fewest is none
    return
  }

  expect fewest == everyone.sum(guests => guests.total()) - dividing.headcount(shares).total()
  for at, cabin in sample.cabins {
    expect cabin.beds.can_sleep(dividing.headcount(shares.filter(share => share.cabin == at)))
  }

  expect home.seat(rooms.reversed(), shares) == shares
}

test "whoever had a bed can keep one when more of the party come" (seed: u32) {
  var rng = random.new(seed)
  sample = lodge_of(List.filled_by(3, _ => {
    (Size(rng.below(3)), "{rng.between(1, 3)} singles + {rng.below(3)} child beds")
  }))

  rooms = rooms_of(List.filled_by(3, _ => Size(rng.below(2))))
  promised = List.filled(4, List<Size>())
  var groups = groups_of(List.filled_by(4, at => {
    guests = if at < 2 {
      people(rng.between(1, 4), rng.below(3))
    } else {
      people(0, rng.between(1, 2))
    }

    (Size(rng.below(3)), guests)
  }))

  had = Household { lodge: sample, groups, promised }.seat(rooms) else return
  for edit group in groups {
    firm = dividing.headcount_of(had, group.strand)

    // Any more children come with another adult.
    if group.guests.adults > 0 { group.guests = group.guests.plus(people(1, rng.below(3))) }
    group.owed = Owed {
      firm,
      standing: firm.plus(samples.some_of(edit rng, group.guests.without(firm))),
    }
  }

  shares = Household { lodge: sample, groups, promised }.seat(rooms) else panic("it did before")
  expect stays.shortfall_of(groups, shares).firm == 0
}

test "one booking is seated as well as by trying every headcount, whoever is owed a bed" (
  seed: u32,
) {
  var rng = random.new(seed)
  sample = lodge_of(List.filled_by(2, _ => {
    (Size(river), "{rng.between(1, 3)} singles + {rng.below(2)} child beds")
  }))

  guests = people(rng.between(3, 6), rng.below(5))
  owed = samples.any_owed(edit rng, guests)
  (one, other) = (sample.cabins[0].beds, sample.cabins[1].beds)
  var ways = List<owing.Shortfall>()
  for adults in 2..=min(guests.adults, one.adult_places + other.adult_places) {
    for children in 0..=min(guests.children, one.places + other.places - adults) {
      if children == guests.children or adults < guests.adults {
        ways.push(owed.shortfall(guests, people(adults, children)))
      }
    }
  }

  housed = dividing.housed_in(sample.cabins, guests, [0, 1], owed) else panic("an adult is spare")
  expect owed.shortfall(guests, housed) == ways.min()

  // Rooms that can't keep the firm beds are never used.
  if owed.shortfall(guests, housed).firm > 0 { return }
  groups = [Group { ..groups_of([(river, guests)])[0], owed }]
  promised = [List<Size>()]
  shares =
    Household { lodge: sample, groups, promised }.seat(rooms_of([0, 0])) else panic("it fits")
  expect stays.shortfall_of(groups, shares) == ways.min()
}
