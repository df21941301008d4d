// The part of the audit that sees that each booking gets the cabins that it paid for.
import ./lodge { Lodge }
import ./plan { Part, Placement, Plan }
import ./rules

pub fn passes(lodge: Lodge, plan: Plan) -> Bool {
  claim if result { rules.nobody_is_downgraded(lodge, plan) }
  claim if result { rules.bookings_have_own_cabins(lodge, plan) }

  plan.placements.all(row => {
    has_one_host(lodge, row)
      and row.parts.all(
        part => suits(lodge, part.booking, row.cabin) or is_promised(lodge, row, part)
      )
  })
}

pub fn suits(lodge: Lodge, at: Size, cabin: Size) -> Bool {
  claim result == rules.suits(lodge, at, cabin)

  booking = lodge.bookings.get(at) else return false
  category = lodge.cabins.get(cabin)?.category else return false
  sold = lodge.categories.get(booking.category) else return false
  given = lodge.categories.get(category) else return false
  if sold.rank != given.rank { return sold.rank < given.rank }
  category == booking.category or booking.guests.adults == 0
}

fn is_promised(lodge: Lodge, row: Placement, part: Part) -> Bool {
  claim if result {
    every night in part.nights.first..part.nights.end { rules.keeps_a_promise(lodge, row, night) }
  }

  promises = lodge.promises.filter(promise => promise.cabin == row.cabin)
  owners = row.parts.filter(owner => promises.any(promise => promise.booking == owner.booking))
  every night in part.nights.first..part.nights.end { owners.any(owner => owner.nights.has(night)) }
}

fn has_one_host(lodge: Lodge, row: Placement) -> Bool {
  claim if result { rules.has_one_host(lodge, row) }

  hosts = row.parts.filter(part => lodge.bookings.get(part.booking)?.guests.adults != 0)
  hosts.all(
    one => hosts.all(other => one.booking == other.booking or not one.nights.overlaps(other.nights))
  )
}
