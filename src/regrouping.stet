// Refits some of a stay's rooms and leaves its others as they are. Children who were booked alone
// are counted in with one booking's adults, so that those get cabins for the whole family. The stay
// has to be off the chart.
part of fitting

// How many fruitless refits one strand gets in a round. A teacher may be the contact for all the
// pupils of a school, and can't take them all.
const max_misses = 8

// Returns a lodging that costs less, if refitting a room or two at a time finds one. It never has
// more moves.
pub fn regroup(season: Season, chart: Chart, stay: Size, given: Lodging, edit rng: Rng) -> Lodging {
  var best = copy given
  if steady_fit(season, chart, stay, edit rng) is some(steady)
      and improves(steady.cost, best.cost) {
    best = steady
  }

  var misses = Map<Size, Int>()
  for trouble in troubles.find(season, stay, best.legs) {
    if (misses.get(trouble.hosts[0]) else 0) >= max_misses { continue }
    var job = Job(season, stay, best.legs, room => trouble.hosts.has(room.strand), trouble.children)
    job.send_new_children(season, stay, trouble)
    other = refit(season, chart, stay, best, job.narrowed(best.legs), edit rng)
    if improves(other.cost, best.cost) { best = other } else { misses.increment(trouble.hosts[0]) }
  }

  best
}

fn improves(cost: Cost, before: Cost) -> Bool { cost < before and cost.upheaval <= before.upheaval }

// Keeps the rooms that the previous import gave the stay, apart from any that can't be had for all
// their nights. Returns none if there is no such import, or only one room.
fn steady_fit(season: Season, chart: Chart, stay: Size, edit rng: Rng) -> Lodging? {
  past = try season.past_of(stay)
  booked = season.stays[stay]
  var lost = Set<(Size, Size)>(), short = Set<Size>()
  for at, leg in past.legs {
    for room in leg.had + leg.kept {
      is_ours =
        has_cabin(leg.kept, room.cabin) and chart.holder(booked.start + at, room.cabin) is none
      if room.is_hosts() and not is_ours {
        lost.add((room.strand, room.cabin))
        short.add(room.strand)
      }
    }

    // Children who have no bed may need their adults to take a larger cabin.
    groups = booked.legs[at].groups[..]
    for group in groups {
      if dividing.headcount_of(leg.kept, group.strand) == group.guests { continue }
      short.add(group.strand)
      if group.has_adults() { continue }
      host = leg.wards.first_where(ward => ward.children == group.strand)?.host
        else groups.first_where(other => other.has_adults() and other.is_kin(group))?.strand
      if host is some(strand) { short.add(strand) }
    }
  }

  has_others = booked.is_tangled() or (lost.size > 0 and past.legs.any(leg => leg.had.size > 1))
  if not has_others { return none }
  kept = Lodging(season, stay, past.legs.map(leg => leg.kept))
  rooms = Job(season, stay, kept.legs, room => lost.has((room.strand, room.cabin)))
  by_room = refit(season, chart, stay, kept, rooms, edit rng)
  if by_room.cost.shortfall.unplaced == 0 and by_room.cost.disruption.new_upsets == 0 {
    return by_room
  }

  strands = Job(season, stay, kept.legs, room => short.has(room.strand))
  by_strand = refit(season, chart, stay, kept, strands, edit rng)
  if by_strand.cost < by_room.cost { by_strand } else { by_room }
}

// Refits every room, if a fit has some children with the wrong adults.
fn family_fit(
  season: Season,
  chart: Chart,
  stay: Size,
  given: Lodging,
  taste: Taste,
  edit rng: Rng,
) -> Lodging? {
  if given.cost.disruption.partings == 0 and given.cost.strays == 0 { return none }
  refit(season, chart, stay, given, Job(season, stay, given.legs, _ => true), edit rng, [taste])
}

// What a refit is to do. On the legs from `first` up to `end`, it finds beds for all who aren't
// `settled`, and for children with the adults that they are `due` to be with.
data Job {
  settled: List<List<Share>>,
  due: List<List<Ward>>,
  first: Size,
  end: Size,
  reserved: Reserved? = none,
}

// `is_loose` picks the rooms to refit by their adults' shares, but a promised cabin keeps its
// adults all the same. Children go back to the adults that the previous import had them with,
// unless just one strand of `children` is to.
fn Job.new(
  season: Season,
  stay: Size,
  legs: [List<Share>],
  is_loose: fn(Share) -> Bool,
  children: Size? = none,
) -> Job {
  settled = List.filled_by(legs.size, at => {
    loose = legs[at].filter(share => share.is_hosts() and is_loose(share))
    legs[at].filter(share => {
      not has_cabin(loose, share.cabin)
        or (share.is_hosts() and season.promised_cabins(stay, at).any(own => own.has(share.cabin)))
    })
  })

  due = List.filled_by(legs.size, at => {
    had = season.household(stay, at).wards
    if children is none or settled[at] == legs[at] { return copy had }
    had.filter(ward => ward.children == children)
      + wards.in_shares(legs[at]).filter(ward => ward.children != children)
  })

  Job { settled, due, first: 0, end: legs.size }
}

// New children belong with nobody yet, so any that the trouble names go to its first adults.
fn Job.send_new_children(edit self, season: Season, stay: Size, trouble: Trouble) {
  host = trouble.hosts[0]
  @reserved = trouble.cabin.map(cabin => Reserved { cabin, strand: host })
  for at, leg in season.stays[stay].legs {
    group = leg.groups.first_where(own => own.strand == trouble.children) else continue
    if season.new_children(stay).has(group.booking) and leg.find(host) is not none {
      @settled[at].retain(share => share.strand != group.strand)
      @due[at].push(Ward { children: group.strand, host, count: group.guests.children })
    }
  }
}

// Leaves out the legs that have no loose room, since a party's stay may be far longer than any of
// its rooms.
fn Job.narrowed(take self, legs: [List<Share>]) -> Job {
  loose = List.filled_by(legs.size, at => Size(at)).filter(at => @settled[at] != legs[at])
  Job { ..self, first: loose.first() else 0, end: (loose.last() else -1) + 1 }
}

fn refit(
  season: Season,
  chart: Chart,
  stay: Size,
  given: Lodging,
  job: Job,
  edit rng: Rng,
  tastes: [Taste] = [:thrifty, :roomy],
) -> Lodging {
  whole = Fitter(season, chart, stay, :thrifty, given.legs.size)
  var rest = List.filled(given.legs.size, Remainder {})
  for at in job.first..job.end {
    rest[at] = whole.remainder(at, job.settled[at], job.due[at], rest[max(at - 1, 0)].wards)
  }

  fits = tastes.map(taste => {
    var lodging = copy given
    legs = Fitter { ..whole, taste }.fit_around(job, rest, edit rng)
    lodging.splice(season, stay, job.first, legs)
    lodging
  })

  fits.min_by(lodging => lodging.cost) else panic("there's a taste")
}

// The guests who aren't settled on a leg, with the children counted in as `wards` say.
data Remainder { leg: Leg = Leg {}, wards: List<Ward> = [] }

// First picks cabins as if each family were one booking, and then seats the real bookings in them.
fn Fitter.fit_around(self, job: Job, rest: [Remainder], edit rng: Rng) -> List<List<Share>> {
  families = rest.map(own => own.leg)
  picker = Fitter { ..self, legs: families, settled: job.settled, reserved: job.reserved }
  var legs = List<List<Share>>(), picked = List<Share>()
  for at in job.first..job.end {
    fixed = job.settled[at]
    if stays.shortfall_of(@legs[at].groups, fixed).unplaced == 0 {
      picked = []
      legs.push(fixed)
      continue
    }

    var before = replace(edit picked, []) + job.settled[max(at - 1, 0)]
    before.retain(share => not has_cabin(fixed, share.cabin))
    picked = picker.fit_hosts(at, before, edit rng)

    had = if @season.past_of(@stay) is some(past) { past.legs[at].had[..] } else { [] }
    lost = had.filter(share => not has_cabin(fixed, share.cabin))
    wanted = fixed + picked.flat_map(room => likely_guests(room, legs.last() else [], lost))
    home = Household { ..@season.household(@stay, at), wards: rest[at].wards }
    legs.push(rooming.seat_in_wanted(home, rooming.rooms_of(home, wanted), wanted))
  }

  legs
}

// Whose children a picked room has: the same as last night, or as a previous row that it replaces.
fn likely_guests(room: Share, before: [Share], lost: [Share]) -> List<Share> {
  models = [before.filter(share => share.cabin == room.cabin)]
    + lost.group_by(share => share.cabin).values()
  model = models.first_where(inside => {
    dividing.headcount(inside) == room.guests and inside.any(share => share.strand == room.strand)
  }) else return [room]

  model.map(share => Share { ..share, cabin: room.cabin })
}

// `earlier` are the wards of the leg before.
fn Fitter.remainder(self, at: Size, fixed: [Share], known: [Ward], earlier: [Ward]) -> Remainder {
  (leg, housed) = (@legs[at], wards.in_shares(fixed))
  var due = copy known
  var groups = leg.groups.map(group => {
    guests = group.guests.without(dividing.headcount_of(fixed, group.strand))
    Group { ..group, guests, owed: Owed {} }
  })

  var has_wards = List.filled(groups.size, false)
  for index, children in leg.groups {
    if children.has_adults() or groups[index].guests.children == 0 { continue }
    if not due.any(ward => ward.children == children.strand)
        and @likeliest_host(at, children, groups, earlier) is some(host) {
      due.push(Ward { children: children.strand, host, count: children.guests.children })
    }

    for ward in due.filter(ward => ward.children == children.strand) {
      host = leg.find(ward.host) else panic("a ward's host is on its leg")
      missing = ward.count - wards.count_of(housed, ward.children, ward.host)
      count = min(missing, groups[index].guests.children)
      if not groups[host].has_adults() or count <= 0 { continue }
      groups[index].guests.children -= count
      groups[host].guests.children += count
      has_wards[host] = true
      groups[host].category =
        suiting.family_category(@season.lodge, groups[host].category, children.category)
    }
  }

  for group, is_divided in has_wards {
    if not is_divided and @fits_as_promised(Slot { leg: at, group }) {
      groups[group].guests = Guests {}
    }
  }

  Remainder { leg: Leg { groups, turnovers: leg.turnovers }, wards: due }
}

// Children go to the adults for whom this is greatest. A refit works a leg at a time, before it has
// cabins. So of the ways that wards.stet lists, this is like a draft's, but it can also go by last
// night, and it does heed the contact.
data Likelihood {
  had_them: Bool,  // on the leg before
  shared_end: Size,
  is_kin: Bool,
  has_same_dates: Bool,
  spare_adults: Int,
}

Likelihood is Ordered

// Of the adults who are being refitted, those who would best take children who belong with none.
fn Fitter.likeliest_host(self, at: Size, children: Group, left: [Group], earlier: [Ward]) -> Size? {
  bookings = @season.lodge.bookings[..]
  hosts = List.filled_by(left.size, group => Slot { leg: at, group }).filter_map(slot => {
    is_open = left[slot.group].has_adults()
      or (@group(slot).has_adults() and not @promised(slot).is_empty())
    if is_open { left[slot.group] } else { none }
  })

  hosts.max_by(host => Likelihood {
    had_them: wards.count_of(earlier, children.strand, host.strand) > 0,
    shared_end: min(host.end, children.end),
    is_kin: host.is_kin(children),
    has_same_dates: bookings[host.booking].nights == bookings[children.booking].nights,
    spare_adults: host.guests.adults - host.guests.children,
  })?.strand
}
