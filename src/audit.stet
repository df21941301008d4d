// Checks a plan against the lodge's own records. It shares nothing with the search, which is then
// free to be as clever as it likes.
import ./category_audit
import ./headcount
import ./lodge { Booking, Lodge, Promise }
import ./move_audit
import ./plan { Placement, Plan }
import ./previous_audit
import ./promise_audit
import ./rules
import ./vacancy_audit

pub fn passes(lodge: Lodge, plan: Plan) -> Bool {
  claim if result { rules.is_safe(lodge, plan) }

  cabins_are_private(plan)
    and cabins_are_open(lodge, plan)
    and guests_fit(lodge, plan)
    and headcount.adds_up(lodge, plan)
    and headcount.bookings_add_up(lodge, plan)
    and category_audit.passes(lodge, plan)
    and promises_are_respected(lodge, plan)
    and promise_audit.passes(lodge, plan)
    and vacancy_audit.passes(lodge, plan)
    and vacancy_audit.reasons_are_true(lodge, plan)
    and move_audit.passes(lodge, plan)
    and previous_audit.passes(lodge, plan)
}

fn cabins_are_private(plan: Plan) -> Bool {
  claim if result { rules.no_cabin_is_shared(plan) }

  every i, one in plan.placements {
    plan.placements[..i].all(other => {
      one.cabin != other.cabin or not one.nights.overlaps(other.nights)
    })
  }
}

fn cabins_are_open(lodge: Lodge, plan: Plan) -> Bool {
  claim if result { rules.no_closed_cabin_is_used(lodge, plan) }

  plan.placements.all(row => {
    lodge.closures.all(closure => {
      closure.cabin != row.cabin or not closure.nights.overlaps(row.nights)
    })
  })
}

fn guests_fit(lodge: Lodge, plan: Plan) -> Bool {
  claim result == (rules.everyone_has_a_bed(lodge, plan) and rules.every_cabin_has_an_adult(plan))

  plan.placements.all(row => {
    row.guests.adults > 0
      and lodge.cabins.get(row.cabin) is some(cabin)
      and cabin.beds.can_sleep(row.guests)
  })
}

fn promises_are_respected(lodge: Lodge, plan: Plan) -> Bool {
  claim if result { rules.every_promise_is_respected(lodge, plan) }

  every at, promise in lodge.promises {
    lodge.bookings.get(promise.booking) is some(booking)
      and promise_is_respected(lodge, plan, at, booking)
  }
}

fn promise_is_respected(lodge: Lodge, plan: Plan, at: Size, booking: Booking) -> Bool {
  require at < lodge.promises.size
  claim if result {
    every night in booking.nights.first..booking.nights.end {
      rules.is_respected(lodge, plan, at, booking.party, night)
    }
  }

  (cabin, owner) = (lodge.promises[at].cabin, lodge.promises[at].booking)
  rows = plan.placements.filter(row => row.cabin == cabin and row.nights.overlaps(booking.nights))
  reports = plan.broken_promises.filter(report => report.promise == at)
  rivals = lodge.promises[..at].filter(earlier => earlier.cabin == cabin)
  every night in booking.nights.first..booking.nights.end {
    is_kept = rows.any(row => row.nights.has(night) and houses(row, booking.party, owner, night))
    is_traded =
      rows.any(row => row.nights.has(night) and not houses(row, booking.party, owner, night))
    (is_kept or reports.any(report => report.nights.has(night)))
      and (not is_traded or rivals.any(rival => covers(lodge, rival, night)))
  }
}

fn houses(row: Placement, party: Size, booking: Size, night: Int) -> Bool {
  row.party == party and row.parts.any(part => part.booking == booking and part.nights.has(night))
}

fn covers(lodge: Lodge, promise: Promise, night: Int) -> Bool {
  lodge.bookings.get(promise.booking) is some(booking) and booking.nights.has(night)
}
