// Divides one group among cabins, for one night.
//
// Every cabin needs an adult, and so do any children who are left over: a plan that gave all the
// adults beds and reported a child alone would be of no use to that family.
import ./beds { Guests }
import ./lodge { Cabin }
import ./owing { Owed }

// Some of a group's guests, and their cabin. The strand says which of its stay's groups it is.
pub data Share { cabin: Size, guests: Guests, strand: Size = 0 }

// A cabin in use has one share with adults, and may have others for children who were booked alone.
pub fn Share.is_hosts(self) -> Bool { @guests.has_adults() }

// The beds of several cabins together.
data Space { cabins: Size, adult_places: Size, places: Size } where cabins <= adult_places <= places

fn space_in(cabins: [Cabin], chosen: [Size]) -> Space {
  var adult_places = 0, places = 0
  for cabin in chosen {
    adult_places += cabins[cabin].beds.adult_places
    places += cabins[cabin].beds.places
  }

  Space { cabins: chosen.size, adult_places, places }
}

fn Space.plus(self, other: Space) -> Space {
  Space {
    cabins: @cabins + other.cabins,
    adult_places: @adult_places + other.adult_places,
    places: @places + other.places,
  }
}

// Returns the most guests who can be housed with every cabin in use, or none if they can't all be.
fn Space.houses(self, guests: Guests) -> Guests? {
  claim if result is some(housed) {
    @cabins <= housed.adults <= min(guests.adults, @adult_places)
      and housed.children <= guests.children
      and housed.adults + housed.children <= @places
  }

  // Children are never left over without an adult, unless they came without one.
  claim if result is some(housed) and housed.children < guests.children and guests.adults > 0 {
    housed.adults < guests.adults
  }

  // Nobody is left over if there is room for all, and an adult for each cabin.
  claim if 1 <= @cabins <= guests.adults <= @adult_places
      and guests.adults + guests.children <= @places {
    result == guests
  }

  if @cabins == 0 { return Guests {} }
  if @cabins > guests.adults { return none }
  child_places = @places - @cabins
  if guests.children <= child_places {
    adults = min(min(guests.adults, @adult_places), @places - guests.children)
    return Guests { adults, children: guests.children }
  }

  if @cabins == guests.adults { return none }
  Guests { adults: @cabins, children: child_places }
}

// Children get the beds first, unless that leaves out adults who are owed one.
pub fn housed_in(cabins: [Cabin], guests: Guests, chosen: [Size], owed: Owed = Owed {}) -> Guests? {
  space = space_in(cabins, chosen)
  var housed = try space.houses(guests)

  // One adult has to remain with any child who gives up a bed.
  most_adults = min(min(owed.standing.adults, guests.adults - 1), space.adult_places)
  while housed.adults < most_adults and housed.children > 0 {
    traded = Guests { adults: housed.adults + 1, children: housed.children - 1 }
    if owed.shortfall(guests, traded) >= owed.shortfall(guests, housed) { break }
    housed = traded
  }

  housed
}

// Counts the most guests that the required cabins can house, with the help of any optional ones.
pub fn most_housed(cabins: [Cabin], guests: Guests, required: [Size], optional: [Size]) -> Size {
  all = space_in(cabins, required).plus(space_in(cabins, optional))
  if all.houses(guests) is some(housed) { return housed.total() }

  // There are too few adults for them all, so the largest cabins are best. If some children still
  // don't fit, one cabin fewer frees an adult to stay with them.
  largest = optional.sorted_by(cabin => -cabins[cabin].beds.places)
  spare_adults = guests.adults - required.size
  housed = housed_in(cabins, guests, required + largest[..spare_adults])
    else housed_in(cabins, guests, required + largest[..spare_adults - 1])
    else panic("the required cabins can be filled")
  housed.total()
}

// Returns the required cabins, and enough of the preferred ones to house as many guests as they
// all could. Those early in `preferred` are favored, and none is taken that isn't needed.
pub fn choose(cabins: [Cabin], guests: Guests, required: [Size], preferred: [Size]) -> List<Size> {
  require housed_in(cabins, guests, required) is not none

  var extra = List<Size>(), housed = most_housed(cabins, guests, required, [])
  for cabin in preferred {
    if housed == guests.total() { break }
    extra.push(cabin)
    housed = most_housed(cabins, guests, required, extra)
  }

  for at in reverse 0..extra.size {
    cabin = extra.remove(at)
    if most_housed(cabins, guests, required, extra) < housed { extra.insert(at, cabin) }
  }

  required + extra
}

pub fn has_cabin(shares: [Share], cabin: Size) -> Bool { shares.any(share => share.cabin == cabin) }

pub fn headcount(shares: [Share]) -> Guests {
  Guests {
    adults: shares.sum(share => share.guests.adults),
    children: shares.sum(share => share.guests.children),
  }
}

pub fn headcount_of(shares: [Share], strand: Size) -> Guests {
  var total = Guests {}
  for share in shares {
    if share.strand == strand { total = total.plus(share.guests) }
  }

  total
}

pub fn headcount_in(shares: [Share], cabin: Size) -> Guests {
  var total = Guests {}
  for share in shares {
    if share.cabin == cabin { total = total.plus(share.guests) }
  }

  total
}

pub fn guests_in(shares: [Share], cabin: Size) -> Guests {
  shares.first_where(share => share.cabin == cabin and share.is_hosts())?.guests else Guests {}
}

// Spreads the guests who can be housed over the chosen cabins. They stay where they were on the
// night before as far as they can, and are otherwise spread evenly. With `fills_new`, the rest go
// first to cabins that had nobody, which leaves the others' rows as they were.
pub fn divide(
  cabins: [Cabin],
  guests: Guests,
  chosen: [Size],
  before: [Share],
  owed: Owed = Owed {},
  fills_new: Bool = false,
) -> List<Share> {
  housed = housed_in(cabins, guests, chosen, owed) else panic("the chosen cabins can be filled")
  var shares = chosen.sorted().map(cabin => Share { cabin, guests: Guests { adults: 1 } })
  for _ in shares.size..housed.adults {
    edit share = shares.min_by(
      share => adult_order(cabins, share, guests_in(before, share.cabin), fills_new)
    ) else panic("guests are only housed if there's a cabin")
    share.guests.adults += 1
  }

  for _ in 0..housed.children {
    edit share = shares.min_by(
      share => child_order(cabins, share, guests_in(before, share.cabin), fills_new)
    ) else panic("guests are only housed if there's a cabin")
    share.guests.children += 1
  }

  shares
}

// The next guest goes to the cabin for which this is least.
data CabinOrder {
  is_full: Bool,
  is_extra: Bool,  // it already has as many of their age as it had last night
  displaces_child: Bool = false,
  alters_row: Bool,
  occupants: Size,
}

CabinOrder is Ordered

fn adult_order(cabins: [Cabin], share: Share, before: Guests, fills_new: Bool) -> CabinOrder {
  (layout, adults) = (cabins[share.cabin].beds, share.guests.adults)
  CabinOrder {
    is_full: adults == layout.adult_places,
    is_extra: adults >= before.adults,
    displaces_child: adults + before.children >= layout.places,
    alters_row: fills_new and before.total() > 0,
    occupants: adults,
  }
}

fn child_order(cabins: [Cabin], share: Share, before: Guests, fills_new: Bool) -> CabinOrder {
  CabinOrder {
    is_full: share.guests.total() == cabins[share.cabin].beds.places,
    is_extra: share.guests.children >= before.children,
    alters_row: fills_new and before.total() > 0,
    occupants: share.guests.total(),
  }
}
