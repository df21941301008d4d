// Lists every change of cabin on a finished chart.
import ./beds { Guests }
import ./chart { Chart }
import ./dividing { Share }
import ./moves { Move }
import ./plan { CabinChange }
import ./season { Season }

// Guests who left or joined one of a party's stays on one day, and the bookings concerned.
data Regrouping { left: List<Share> = [], came: List<Share> = [], bookings: List<Size> = [] }

// A stay on one night. Outside its own nights, it has nobody.
data Night { booked: Guests = Guests {}, shares: List<Share> = [], bookings: List<Size> = [] }

pub fn list(season: Season, chart: Chart) -> List<CabinChange> {
  var found = List<CabinChange>(), regroupings = Map<(Size, Size), Regrouping>()
  for at, stay in season.stays {
    for index in 0..=stay.legs.size {
      period = stay.start + index
      (before, after) = (night_of(season, chart, at, index - 1), night_of(season, chart, at, index))
      changeover = moves.between(before.shares, after.shares)
      for move in changeover.moves {
        found.push(change_for(season, stay.party, period, move, after.bookings))
      }

      if before.booked != after.booked {
        edit regrouping = regroupings.get_or_insert((stay.party, period), Regrouping {})
        regrouping.left.extend(changeover.left)
        regrouping.came.extend(changeover.came)
        for booking in before.bookings + after.bookings { regrouping.bookings.push_unique(booking) }
      }
    }
  }

  // When two of a party's bookings run on as one, or one as two, guests pass between its stays.
  for (party, period), regrouping in regroupings {
    for move in moves.between(regrouping.left, regrouping.came).moves {
      found.push(change_for(season, party, period, move, regrouping.bookings.sorted()))
    }
  }

  found
}

fn night_of(season: Season, chart: Chart, stay: Size, index: Int) -> Night {
  leg = season.stays[stay].legs.get(index) else return Night {}
  Night { booked: leg.guests, shares: chart.lodgings[stay].legs[index], bookings: leg.bookings }
}

fn change_for(
  season: Season,
  party: Size,
  period: Size,
  move: Move,
  bookings: [Size],
) -> CabinChange {
  day = season.calendar.nights_in(period).first
  CabinChange {
    party,
    day,
    from: move.from,
    to: move.to,
    guests: move.guests,
    bookings: copy bookings,
  }
}
