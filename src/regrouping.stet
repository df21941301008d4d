// Chooses which of a stay's rooms to refit, for when fitting all of it afresh would lose too much
// or leave children with the wrong adults. The stay has to be off the chart.
part of fitting

// How many fruitless refits one strand gets in a round. A teacher may be the contact for all the
// pupils of a school, and can't take them all.
const max_misses = 8

// Returns a lodging that costs less, if refitting a room or two at a time finds one. It never has
// more moves.
pub fn regroup(season: Season, chart: Chart, stay: Size, given: Lodging, edit rng: Rng) -> Lodging {
  var best = copy given
  if steady_fit(season, chart, stay, edit rng) is some(steady)
      and improves(steady.cost, best.cost) {
    best = steady
  }

  var misses = Map<Size, Int>()
  for trouble in troubles.find(season, stay, best.legs) {
    if (misses.get(trouble.hosts[0]) else 0) >= max_misses { continue }
    job = jobs.for_trouble(season, stay, best.legs, trouble)
    other = refit(season, chart, stay, best, job, edit rng)
    if improves(other.cost, best.cost) { best = other } else { misses.increment(trouble.hosts[0]) }
  }

  best
}

fn improves(cost: Cost, before: Cost) -> Bool { cost < before and cost.upheaval <= before.upheaval }

// Keeps the rooms that the previous import gave the stay, apart from any that can't be had for all
// their nights. Returns none if there is no such import, or only one room.
fn steady_fit(season: Season, chart: Chart, stay: Size, edit rng: Rng) -> Lodging? {
  past = try season.past_of(stay)
  booked = season.stays[stay]
  var lost = Set<(Size, Size)>(), short = Set<Size>()
  for at, leg in past.legs {
    for room in leg.had + leg.kept {
      is_ours =
        has_cabin(leg.kept, room.cabin) and chart.holder(booked.start + at, room.cabin) is none
      if room.is_hosts() and not is_ours {
        lost.add((room.strand, room.cabin))
        short.add(room.strand)
      }
    }

    // Children who have no bed may need their adults to take a larger cabin.
    groups = booked.legs[at].groups[..]
    for group in groups {
      if dividing.headcount_of(leg.kept, group.strand) == group.guests { continue }
      short.add(group.strand)
      if group.has_adults() { continue }
      host = leg.wards.first_where(ward => ward.children == group.strand)?.host
        else groups.first_where(other => other.has_adults() and other.is_kin(group))?.strand
      if host is some(strand) { short.add(strand) }
    }
  }

  has_others = booked.is_tangled() or (lost.size > 0 and past.legs.any(leg => leg.had.size > 1))
  if not has_others { return none }
  kept = Lodging(season, stay, past.legs.map(leg => leg.kept))
  rooms = jobs.for_rooms(season, stay, kept.legs, room => lost.has((room.strand, room.cabin)))
  by_room = refit(season, chart, stay, kept, rooms, edit rng)
  if by_room.cost.shortfall.unplaced == 0 and by_room.cost.disruption.new_upsets == 0 {
    return by_room
  }

  strands = jobs.for_rooms(season, stay, kept.legs, room => short.has(room.strand))
  by_strand = refit(season, chart, stay, kept, strands, edit rng)
  if by_strand.cost < by_room.cost { by_strand } else { by_room }
}

// Refits every room, if a fit has some children with the wrong adults.
fn family_fit(
  season: Season,
  chart: Chart,
  stay: Size,
  given: Lodging,
  taste: Taste,
  edit rng: Rng,
) -> Lodging? {
  if given.cost.disruption.partings == 0 and given.cost.strays == 0 { return none }
  job = jobs.for_rooms(season, stay, given.legs, _ => true)
  refit(season, chart, stay, given, job, edit rng, [taste])
}
