// The part of the audit that sees that a promise is kept for all of its booking's guests, and is
// only reported as broken if it had to be.
import ./lodge { Lodge, Promise }
import ./plan { BrokenPromise, Placement, Plan }
import ./rules

pub fn passes(lodge: Lodge, plan: Plan) -> Bool {
  claim if result { rules.promises_break_only_if_they_must(lodge, plan) }
  claim if result { rules.promises_are_kept_for_everyone(lodge, plan) }

  plan.broken_promises.all(report => is_justified(lodge, plan, report))
    and lodge.promises.all(promise => is_kept_for_everyone(lodge, plan, promise.booking))
}

fn is_kept_for_everyone(lodge: Lodge, plan: Plan, at: Size) -> Bool {
  claim if result { rules.is_kept_for_everyone(lodge, plan, at) }

  booking = lodge.bookings.get(at) else return false
  own = lodge.promises.filter(promise => promise.booking == at)
  rows = plan.placements.filter(
    row => row.party == booking.party and own.any(promise => promise.cabin == row.cabin)
  )
  every night in booking.nights.first..booking.nights.end { is_together(lodge, rows, at, night) }
}

// `rows` are those of the booking's party in the cabins that it was promised.
fn is_together(lodge: Lodge, rows: [Placement], at: Size, night: Int) -> Bool {
  claim if result { rules.is_together(lodge, rows, at, night) }

  booking = lodge.bookings.get(at) else return false
  kept = rows.filter(row => has_guests_of(row, at, night))
  if kept.sum(row => row.guests.total()) == booking.guests.total() { return true }
  kept.sum(row => lodge.cabins.get(row.cabin)?.beds.places else 0) < booking.guests.total()
    or kept.sum(row => lodge.cabins.get(row.cabin)?.beds.adult_places else 0)
      < booking.guests.adults
    or lodge.bookings.any(
      other => other.party == booking.party and other.guests.adults == 0 and other.nights.has(night)
    )
}

fn is_justified(lodge: Lodge, plan: Plan, report: BrokenPromise) -> Bool {
  claim if result { rules.is_justified(lodge, plan, report) }

  promise = lodge.promises.get(report.promise) else return false
  booking = lodge.bookings.get(promise.booking) else return false
  dates = report.nights
  if dates.first < booking.nights.first or dates.end > booking.nights.end { return false }

  rows = plan.placements.filter(row => row.party == booking.party)
  is_kept = rows.any(row => {
    row.cabin == promise.cabin
      and row.parts.any(part => part.booking == promise.booking and part.nights.overlaps(dates))
  })

  if is_kept { return false }
  match report.reason {
    :closed => {
      closures = lodge.closures.filter(closure => closure.cabin == promise.cabin)
      every night in dates.first..dates.end { closures.any(closure => closure.nights.has(night)) }
    }
    :promised_to(first) => {
      rival = lodge.bookings.get(first) else return false
      lodge.promises[..report.promise].any(
        earlier => earlier.booking == first and earlier.cabin == promise.cabin
      )
        and rival.nights.first <= dates.first
        and dates.end <= rival.nights.end
    }
    :cannot_fill => every night in dates.first..dates.end {
      not could_fill(lodge, rows, promise, night)
    }
  }
}

// `rows` are those of the promised booking's party.
fn could_fill(lodge: Lodge, rows: [Placement], promise: Promise, night: Int) -> Bool {
  claim result == rules.could_fill(lodge, rows, promise, night)

  booking = lodge.bookings.get(promise.booking) else return false
  if booking.guests.adults > 0 {
    return can_spare_an_adult(lodge, rows, promise.booking, promise.cabin, night)
  }

  kept = rows.count(row => {
    has_guests_of(row, promise.booking, night)
      and lodge.promises.any(own => own.booking == promise.booking and own.cabin == row.cabin)
  })

  kept < booking.guests.children
    and spare_places(lodge, promise.cabin) > 0
    and any at, host in lodge.bookings {
      host.party == booking.party
        and host.nights.has(night)
        and can_spare_an_adult(lodge, rows, at, promise.cabin, night)
    }
}

fn can_spare_an_adult(lodge: Lodge, rows: [Placement], at: Size, cabin: Size, night: Int) -> Bool {
  claim result == rules.can_spare_an_adult(lodge, rows, at, cabin, night)

  host = lodge.bookings.get(at) else return false
  tied =
    rows.filter(row => has_guests_of(row, at, night) and is_spoken_for(lodge, row.cabin, night))
  if host.guests.adults != tied.size + 1 { return host.guests.adults > tied.size + 1 }

  places = tied.sum(row => spare_places(lodge, row.cabin)) + spare_places(lodge, cabin)
  if host.guests.children > places { return false }
  alone = lodge.bookings.filter(
    other => other.party == host.party and other.guests.adults == 0 and other.nights.has(night)
  )
  host.guests.children + alone.sum(other => other.guests.children) <= places
}

fn has_guests_of(row: Placement, booking: Size, night: Int) -> Bool {
  claim result == rules.has_guests_of(row, booking, night)

  row.parts.any(part => part.booking == booking and part.nights.has(night))
}

fn is_spoken_for(lodge: Lodge, cabin: Size, night: Int) -> Bool {
  claim result == rules.is_spoken_for(lodge, cabin, night)

  lodge.promises.any(promise => {
    promise.cabin == cabin
      and lodge.bookings.get(promise.booking) is some(booking)
      and booking.nights.has(night)
  })
}

fn spare_places(lodge: Lodge, cabin: Size) -> Size {
  claim result == rules.places_beside_an_adult(lodge, cabin)

  if lodge.cabins.get(cabin) is some(found) { found.beds.places - 1 } else { 0 }
}
