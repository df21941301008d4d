// A slow model of how many guests a night can house, which tries every possibility. It calls
// nothing of the planner's.
import ../beds { Guests }
import ../lodge { Lodge }
import ./judge { is_closed, is_here, suits }
import ./samples { people }

// Tries every way to fill the cabins from `cabin` on, where `left` has each booking's guests who
// are still without a bed. Returns the fewest who can remain so, if each booking in `owed` has
// beds for at least those guests.
pub fn fewest_unplaced(
  sample: Lodge,
  night: Int,
  cabin: Int,
  left: [Guests],
  owed: [(Size, Guests)] = [],
) -> Int? {
  if cabin == sample.cabins.size {
    for (at, guests) in owed {
      if sample.bookings[at].guests.without(left[at]).common(guests) != guests { return none }
    }

    if leaves_children_alone(sample, night, left) { return none }
    return left.sum(guests => guests.adults + guests.children)
  }

  var fewest = fewest_unplaced(sample, night, cabin + 1, left, owed)
  if is_closed(sample, cabin, night) { return fewest }
  layout = sample.cabins[cabin].beds
  for at, guests in left {
    if not suits(sample, sample.bookings[at], cabin) { continue }
    for adults in 1..=min(guests.adults, layout.adult_places) {
      for children in 0..=min(guests.children, layout.places - adults) {
        var rest = copy left
        rest[at] = people(guests.adults - adults, guests.children - children)
        for way in with_lone_children(sample, at, cabin, layout.places - adults - children, rest) {
          if fewest_unplaced(sample, night, cabin + 1, way, owed) is some(count) {
            fewest = min(count, fewest else count)
          }
        }
      }
    }
  }

  fewest
}

// Every way to give a cabin's spare beds to children of the host's party who were booked alone.
fn with_lone_children(
  sample: Lodge,
  host: Int,
  cabin: Int,
  spare: Int,
  left: [Guests],
) -> List<List<Guests>> {
  var ways: List<(List<Guests>, Int)> = [(copy left, spare)]
  for at, booking in sample.bookings {
    if booking.party != sample.bookings[host].party or booking.guests.adults > 0 { continue }
    if not suits(sample, booking, cabin) { continue }
    for (way, beds) in copy ways {
      for count in 1..=min(beds, way[at].children) {
        var fuller = copy way
        fuller[at].children -= count
        ways.push((fuller, beds - count))
      }
    }
  }

  ways.map(((way, _)) => way)
}

fn leaves_children_alone(sample: Lodge, night: Int, left: [Guests]) -> Bool {
  any at, booking in sample.bookings {
    minders = List.filled_by(left.size, other => other).filter(other => {
      theirs = sample.bookings[other]
      is_theirs = if booking.guests.adults > 0 {
        other == at
      } else {
        theirs.party == booking.party
      }

      is_theirs and theirs.guests.adults > 0 and is_here(theirs, night)
    })

    left[at].children > 0
      and not minders.is_empty()
      and minders.all(other => left[other].adults == 0)
  }
}

pub fn guests_on(sample: Lodge, night: Int) -> List<Guests> {
  sample.bookings.map(booking => if is_here(booking, night) { booking.guests } else { people(0) })
}
