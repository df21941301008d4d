// The part of the audit that sees that guests keep the beds that a previous import gave them.
import ./category_audit
import ./lodge { Lodge, PreviousRow }
import ./move_audit
import ./plan { Part, Plan }
import ./rules

pub fn passes(lodge: Lodge, plan: Plan) -> Bool {
  claim if result { rules.given_beds_are_kept(lodge, plan) }

  previous = lodge.previous else return true
  housed = plan.placements.flat_map(row => row.parts)
  plan.unplaced.all(
    row => row.parts.all(part => is_rightly_left_out(lodge, previous, housed, part))
  )
}

fn is_rightly_left_out(lodge: Lodge, previous: [PreviousRow], housed: [Part], part: Part) -> Bool {
  claim if result { rules.is_rightly_left_out(lodge, previous, housed, part) }

  rows = previous.filter(row => row.bookings.has(part.booking))
  placed = housed.filter(own => own.booking == part.booking)
  every night in part.nights.first..part.nights.end {
    keeps_its_beds(lodge, rows, placed, part.booking, night)
  }
}

fn keeps_its_beds(lodge: Lodge, rows: [PreviousRow], placed: [Part], at: Size, night: Int) -> Bool {
  claim if result { rules.keeps_its_beds(lodge, rows, placed, at, night) }

  booking = lodge.bookings.get(at) else return false
  standing = rows.filter(row => row.nights.has(night) and stands(lodge, row, at, night))
  adults = min(standing.sum(row => row.guests.adults), booking.guests.adults)
  children = min(standing.sum(row => row.guests.children), booking.guests.children)
  if move_audit.count_of(placed, at, night, :adult) >= adults
      and move_audit.count_of(placed, at, night, :child) >= children {
    return true
  }

  leaves_children = adults == booking.guests.adults and children < booking.guests.children
  has_too_few_adults = children > 0 and standing.size > adults
  has_lone_children = lodge.bookings.any(
    other => other.party == booking.party and other.guests.adults == 0 and other.nights.has(night)
  )
  is_shared = rows.any(
    row => row.nights.has(night) and row.bookings.any(other => {
      other != at and lodge.bookings.get(other) is some(sold) and sold.nights.has(night)
    })
  )

  has_other_promise = lodge.promises.any(promise => {
    promise.booking == at and not standing.any(row => row.cabin == promise.cabin)
  })

  leaves_children or has_too_few_adults or has_lone_children or is_shared or has_other_promise
}

fn stands(lodge: Lodge, row: PreviousRow, at: Size, night: Int) -> Bool {
  claim result == rules.stands(lodge, row, at, night)

  booking = lodge.bookings.get(at) else return false
  cabin = row.cabin else return false
  layout = lodge.cabins.get(cabin)?.beds else return false
  guests = row.guests.common(booking.guests)
  if guests.adults == 0 or not layout.can_sleep(guests) { return false }
  if lodge.closures.any(closure => closure.cabin == cabin and closure.nights.has(night)) {
    return false
  }

  first = lodge.promises.find_where(promise => {
    promise.cabin == cabin
      and lodge.bookings.get(promise.booking) is some(sold)
      and sold.nights.has(night)
  }) else return category_audit.suits(lodge, at, cabin)

  lodge.promises[first].booking == at
}
