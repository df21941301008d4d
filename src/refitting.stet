// Carries out a job: refits some of a stay's rooms, and leaves its others as they are. Children who
// were booked alone are counted in with one booking's adults, so that those get cabins for the
// whole family.
part of fitting

// Returns the best that any of the tastes makes of it.
fn refit(
  season: Season,
  chart: Chart,
  stay: Size,
  given: Lodging,
  job: Job,
  edit rng: Rng,
  tastes: [Taste] = [:thrifty, :roomy],
) -> Lodging {
  whole = Fitter(season, chart, stay, :thrifty, given.legs.size)
  var rest = List.filled(given.legs.size, Remainder {})
  for at in job.first..job.end {
    rest[at] = whole.remainder(at, job.tasks[at], rest[max(at - 1, 0)].wards)
  }

  fits = tastes.map(taste => {
    var lodging = copy given
    legs = Fitter { ..whole, taste }.fit_around(job, rest, edit rng)
    lodging.splice(season, stay, job.first, legs)
    lodging
  })

  fits.min_by(lodging => lodging.cost) else panic("there's a taste")
}

// The guests who aren't settled on a leg, with the children counted in as `wards` say.
data Remainder { leg: Leg = Leg {}, wards: List<Ward> = [] }

// First picks cabins as if each family were one booking, and then seats the real bookings in them.
fn Fitter.fit_around(self, job: Job, rest: [Remainder], edit rng: Rng) -> List<List<Share>> {
  families = rest.map(own => own.leg)
  picker = Fitter { ..self, legs: families, scope: :loose_rooms(job) }
  var legs = List<List<Share>>(), picked = List<Share>()
  for at in job.first..job.end {
    fixed = job.tasks[at].settled
    if stays.shortfall_of(@legs[at].groups, fixed).unplaced == 0 {
      picked = []
      legs.push(fixed)
      continue
    }

    var before = replace(edit picked, []) + job.tasks[max(at - 1, 0)].settled
    before.retain(share => not has_cabin(fixed, share.cabin))
    picked = picker.fit_hosts(at, before, edit rng)

    had = if @season.past_of(@stay) is some(past) { past.legs[at].had[..] } else { [] }
    lost = had.filter(share => not has_cabin(fixed, share.cabin))
    wanted = fixed + picked.flat_map(room => likely_guests(room, legs.last() else [], lost))
    home = Household { ..@season.household(@stay, at), wards: rest[at].wards }
    legs.push(rooming.seat_in_wanted(home, rooming.rooms_of(home, wanted), wanted))
  }

  legs
}

// Whose children a picked room has: the same as last night, or as a previous row that it replaces.
fn likely_guests(room: Share, before: [Share], lost: [Share]) -> List<Share> {
  models = [before.filter(share => share.cabin == room.cabin)]
    + lost.group_by(share => share.cabin).values()
  model = models.first_where(inside => {
    dividing.headcount(inside) == room.guests and inside.any(share => share.strand == room.strand)
  }) else return [room]

  model.map(share => Share { ..share, cabin: room.cabin })
}

// `earlier` are the wards of the leg before.
fn Fitter.remainder(self, at: Size, task: Task, earlier: [Ward]) -> Remainder {
  (leg, housed) = (@legs[at], wards.in_shares(task.settled))
  var due = copy task.due
  var groups = leg.groups.map(group => {
    guests = group.guests.without(dividing.headcount_of(task.settled, group.strand))
    Group { ..group, guests, owed: Owed {} }
  })

  var has_wards = List.filled(groups.size, false)
  for index, children in leg.groups {
    if children.has_adults() or groups[index].guests.children == 0 { continue }
    if not due.any(ward => ward.children == children.strand)
        and @likeliest_host(at, children, groups, earlier) is some(host) {
      due.push(Ward { children: children.strand, host, count: children.guests.children })
    }

    for ward in due.filter(ward => ward.children == children.strand) {
      host = leg.find(ward.host) else panic("a ward's host is on its leg")
      missing = ward.count - wards.count_of(housed, ward.children, ward.host)
      count = min(missing, groups[index].guests.children)
      if not groups[host].has_adults() or count <= 0 { continue }
      groups[index].guests.children -= count
      groups[host].guests.children += count
      has_wards[host] = true
      groups[host].category =
        suiting.family_category(@season.lodge, groups[host].category, children.category)
    }
  }

  for group, is_divided in has_wards {
    if not is_divided and @fits_as_promised(Slot { leg: at, group }) {
      groups[group].guests = Guests {}
    }
  }

  Remainder { leg: Leg { groups, turnovers: leg.turnovers }, wards: due }
}

// Children go to the adults for whom this is greatest. A refit works a leg at a time, before it has
// cabins. So of the ways that wards.stet lists, this is like a draft's, but it can also go by last
// night, and it does heed the contact.
data Likelihood {
  had_them: Bool,  // on the leg before
  shared_end: Size,
  is_kin: Bool,
  has_same_dates: Bool,
  spare_adults: Int,
}

Likelihood is Ordered

// Of the adults who are being refitted, those who would best take children who belong with none.
fn Fitter.likeliest_host(self, at: Size, children: Group, left: [Group], earlier: [Ward]) -> Size? {
  bookings = @season.lodge.bookings[..]
  hosts = List.filled_by(left.size, group => Slot { leg: at, group }).filter_map(slot => {
    is_open = left[slot.group].has_adults()
      or (@group(slot).has_adults() and not @promised(slot).is_empty())
    if is_open { left[slot.group] } else { none }
  })

  hosts.max_by(host => Likelihood {
    had_them: wards.count_of(earlier, children.strand, host.strand) > 0,
    shared_end: min(host.end, children.end),
    is_kin: host.is_kin(children),
    has_same_dates: bookings[host.booking].nights == bookings[children.booking].nights,
    spare_adults: host.guests.adults - host.guests.children,
  })?.strand
}
