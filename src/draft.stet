// A draft is a simpler problem than the real one, whose answer gives the search a good start. Each
// strand with adults is a stay of its own, and children who were booked alone all go with one.
import ./chart { Chart }
import ./costing { Lodging }
import ./dividing { Share }
import ./lodge { Lodge }
import ./rooming
import ./season { Season }
import ./seating { Room }
import ./stays { Stay }
import ./strands { Strand }
import ./suiting

pub fn season_for(real: Season) -> Season {
  var all = List<Stay>()
  for party, own in strands.by_party(real.lodge, real.calendar) {
    var hosts = own.filter(strand => strand.has_adults())
    for strand in own {
      if not strand.has_adults() { add_children(edit hosts, real.lodge, strand) }
    }

    for host in hosts { all.push(stays.stay_of(party, [host])) }
  }

  all.sort_by(stay => stay.start)
  Season.of(real.lodge, real.calendar, all)
}

// On nights when there are no adults, the children are left out.
fn add_children(edit hosts: List<Strand>, lodge: Lodge, children: Strand) {
  end = children.periods().end
  var period = children.start
  while period < end {
    edit host = hosts.max_by(strand => hosting(lodge, strand, children, period)) else return
    count = hosting(lodge, host, children, period).periods
    for hosted in period..period + count {
      added = children.booked[hosted - children.start]
      edit family = host.booked[hosted - host.start]
      family.guests.children += added.guests.children
      family.category = suiting.family_category(lodge, family.category, added.category)
    }

    period += max(count, 1)
  }
}

// Children go to the strand for which this is greatest. A draft has one host for all of them, and
// only aims at few moves. So unlike the other ways that wards.stet lists, it ignores the contact.
data Hosting {
  periods: Int = 0,               // for how long the strand is with them
  is_booked_alike: Bool = false,  // with the same dates and category
  spare_adults: Int = 0,          // how far its adults outnumber its children
}

Hosting is Ordered

// How well a strand suits the children from this period on.
fn hosting(lodge: Lodge, strand: Strand, children: Strand, period: Size) -> Hosting {
  host = strand.booked.get(period - strand.start) else return Hosting {}
  ours = lodge.bookings[host.booking]
  theirs = lodge.bookings[children.booked[period - children.start].booking]
  Hosting {
    periods: min(children.periods().end, strand.periods().end) - period,
    is_booked_alike: ours.nights == theirs.nights and ours.category == theirs.category,
    spare_adults: host.guests.adults - host.guests.children,
  }
}

// Gives each real stay the cabins that its strands have on the draft's chart.
pub fn carry_over(draft: Season, sketch: Chart, season: Season) -> Chart {
  var homes = List.filled(season.lodge.bookings.size, Size(0))  // each booking's stay in the draft
  for at, stay in draft.stays {
    for leg in stay.legs { homes[leg.groups[0].booking] = at }
  }

  var chart = Chart(season)
  for at, stay in season.stays {
    var legs = List<List<Share>>()
    for index, leg in stay.legs {
      period = stay.start + index
      var rooms = List<Room>()
      for host, group in leg.groups {
        if group.is_lone_children() { continue }
        home = homes[group.booking]
        for share in sketch.lodgings[home].legs[period - draft.stays[home].start] {
          is_open = season.availability.status(period, share.cabin) is :open
          if is_open { rooms.push(Room { cabin: share.cabin, host }) }
        }
      }

      shares = rooming.seat_in_wanted(season.household(at, index), rooms, legs.last() else [])
      legs.push(shares)
    }

    chart.put(season, at, Lodging(season, at, legs))
  }

  chart
}
