// Lists every move on a finished chart.
import ./chart { Chart }
import ./moves { Move }
import ./plan { ListedMove }
import ./season { Season }
import ./stays { Leg }

pub fn list(season: Season, chart: Chart) -> List<ListedMove> {
  var found = List<ListedMove>()
  for at, stay in season.stays {
    housed = chart.lodgings[at].legs[..]
    for index in 1..stay.legs.size {
      for move in moves.between(housed[index - 1], housed[index], stay.legs[index].turnovers) {
        found.push(ListedMove {
          party: stay.party,
          day: season.calendar.nights_in(stay.start + index).first,
          from: move.from,
          to: move.to,
          guests: move.guests,
          bookings: bookings_of(move, stay.legs[index - 1], stay.legs[index]),
        })
      }
    }
  }

  found
}

// The bookings that the guests now have, and any that they have left for another strand's.
fn bookings_of(move: Move, before: Leg, after: Leg) -> List<Size> {
  var bookings = Set<Size>()
  for (old_strand, new_strand) in move.strands {
    if old_strand != new_strand { bookings.add(before.group_of(old_strand).booking) }
    bookings.add(after.group_of(new_strand).booking)
  }

  bookings.keys().sorted()
}
