// Makes the small changes to one stay that rule 7 demands, and leaves the rest of it as it is. A
// refit may miss them, since it starts afresh and can lose elsewhere what it gains. The stay has to
// be off the chart.
import ./chart { Chart, Lodging }
import ./dividing { Share }
import ./rooming
import ./season { Season }
import ./stays { Group }

// Afterward, no free cabin would house any more of the stay's guests on any leg.
pub fn house_more(season: Season, chart: Chart, stay: Size, lodging: Lodging) -> Lodging {
  var legs = copy lodging.legs
  for at in 0..legs.size {
    home = season.household(stay, at)
    housed = dividing.headcount(legs[at]).total()
    if housed == home.groups.sum(group => group.guests.total()) { continue }

    nearby = legs[max(at - 1, 0)..min(at + 2, legs.size)].flat_map(shares => copy shares)
    offers = home.groups.map(group => {
      free_cabins(season, chart, season.stays[stay].start + at, group, nearby)
    })

    rooms = rooming.enlarge(home, rooming.rooms_of(home, legs[at]), offers)
    shares = home.seat(rooms, legs[max(at - 1, 0)]) else panic("the rooms can be filled")
    if dividing.headcount(shares).total() > housed { legs[at] = shares }
  }

  Lodging(season, stay, legs)
}

// The cabins that a group's adults could take. Those that the stay uses `nearby` come first.
fn free_cabins(
  season: Season,
  chart: Chart,
  period: Size,
  group: Group,
  nearby: [Share],
) -> List<Size> {
  if group.guests.adults == 0 { return [] }
  free = List.filled_by(season.lodge.cabins.size, cabin => Size(cabin)).filter(cabin => {
    chart.is_free(season, period, cabin) and season.upgrade_steps(group.category, cabin) is not none
  })

  free.sorted_by(cabin => {
    (
      not nearby.any(share => share.cabin == cabin),
      season.upgrade_steps(group.category, cabin) else 0,
    )
  })
}
