// Says why guests have no bed. It only blames the lodge's own size, or a promise, if that is
// certain.
import ./beds { Guests }
import ./chart { Chart }
import ./dividing
import ./lodge { Cabin }
import ./owing { Owed }
import ./packing { Demand }
import ./plan { Shortage }
import ./season { Season }
import ./seating { Household }
import ./stays { Group }
import ./suiting

// `left` are the guests of one row, with any adults first.
pub fn reason(season: Season, chart: Chart, stay: Size, index: Size, left: [Group]) -> Shortage {
  (leg, home) = (season.stays[stay].legs[index], season.household(stay, index))
  own = leg.find(left[0].strand) else panic("the strand is on this leg")
  if leg.groups[own].is_lone_children() { return :no_adult }

  var demands: List<Demand> = [demand_of(season, home, [own])]
  if leg.lone_children() > 0 {
    all = demand_of(season, home, List.filled_by(leg.groups.size, at => Size(at)))
    if has_too_many_children(home, all) { return :no_fit }
    demands.push(all)
  }

  cabins = season.lodge.cabins[..]
  if demands.any(need => falls_short(cabins, need.guests, [], need.promised + need.suitable)) {
    return :no_fit
  }

  if demands.any(need => falls_short(cabins, need.guests, need.promised, need.suitable)) {
    return :promise_too_small
  }

  period = season.stays[stay].start + index
  for cabin in 0..cabins.size {
    :held(promise) = season.availability.status(period, cabin) else continue
    if chart.holder(period, cabin) is none and could_take(season, cabin, left) {
      return :held_empty(cabin, season.lodge.promises[promise].booking)
    }
  }

  if demands[0].suitable.any(cabin => season.availability.status(period, cabin) is :closed) {
    :repairs
  } else {
    :overbooked
  }
}

// The last adult can only go with all the children.
fn could_take(season: Season, cabin: Size, left: [Group]) -> Bool {
  if left[0].guests.adults > 1 { return season.suits(left[0], cabin) }
  left.all(group => season.suits(group, cabin))
    and left.sum(group => group.guests.total()) <= season.lodge.cabins[cabin].beds.places
}

// Takes the groups as one. If even that doesn't fit, they don't.
pub fn demand_of(season: Season, home: Household, groups: [Size]) -> Demand {
  var guests = Guests {}, owed = Owed {}
  for at in groups {
    guests = guests.plus(home.groups[at].guests)
    owed = owed.plus(home.groups[at].owed)
  }

  hosts = groups.filter(at => home.groups[at].has_adults())
  promised = hosts.flat_map(at => home.promised[at])
  suitable = List.filled_by(season.lodge.cabins.size, cabin => Size(cabin)).filter(cabin => {
    not promised.has(cabin) and hosts.any(at => season.suits(home.groups[at], cabin))
  })

  Demand { guests, promised, suitable, owed }
}

fn falls_short(cabins: [Cabin], guests: Guests, required: [Size], optional: [Size]) -> Bool {
  dividing.most_housed(cabins, guests, required, optional) < guests.total()
}

// Whether a booking's lone children outnumber the beds beside an adult that are good enough for
// them.
fn has_too_many_children(home: Household, all: Demand) -> Bool {
  usable = all.promised + all.suitable
  home.groups.any(group => {
    good = usable.filter(cabin => {
      all.promised.has(cabin) or suiting.suits_lone_children(home.lodge, group.category, cabin)
    })

    spare_beds = good.map(cabin => home.lodge.cabins[cabin].beds.places - 1).sorted()
    group.is_lone_children()
      and group.guests.children > spare_beds.last_items(all.guests.adults).sum()
  })
}
