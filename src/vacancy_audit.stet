// The part of the audit that sees that nobody is left out of a cabin that stands free, or is told
// the wrong thing about one that stands empty. Without it, a plan that placed nobody would pass.
import ./category_audit
import ./lodge { Lodge }
import ./nights { Nights }
import ./plan { Part, Plan, Unplaced }
import ./rules

pub fn passes(lodge: Lodge, plan: Plan) -> Bool {
  claim if result { rules.nobody_is_left_out_needlessly(lodge, plan) }

  every cabin in 0..lodge.cabins.size {
    taken = taken_nights(lodge, plan, cabin)
    plan.unplaced.all(row => {
      row.parts.all(part => not could_use(lodge, row, part, cabin) or cover(taken, part.nights))
    })
  }
}

// Whether the call list names an empty cabin when it should, and is right about those that it
// names.
pub fn reasons_are_true(lodge: Lodge, plan: Plan) -> Bool {
  claim if result { rules.no_empty_cabin_is_hidden(lodge, plan) }
  claim if result { rules.held_cabins_are_as_reported(lodge, plan) }

  hides_no_cabin(lodge, plan) and plan.unplaced.all(row => {
    if row.reason is :held_empty(cabin, booking) {
      is_held_empty(lodge, plan, row, cabin, booking)
    } else {
      true
    }
  })
}

fn hides_no_cabin(lodge: Lodge, plan: Plan) -> Bool {
  claim if result { rules.no_empty_cabin_is_hidden(lodge, plan) }

  every cabin in 0..lodge.cabins.size {
    filled = closed_or_in_use(lodge, plan, cabin).sorted_by(dates => dates.first)
    plan.unplaced.all(row => {
      row.reason is not :overbooked | :repairs
        or row.parts.all(
          part => not could_use(lodge, row, part, cabin) or cover(filled, part.nights)
        )
    })
  }
}

fn is_held_empty(lodge: Lodge, plan: Plan, row: Unplaced, cabin: Size, booking: Size) -> Bool {
  claim if result { rules.is_held_empty(lodge, plan, row, cabin, booking) }

  if cabin >= lodge.cabins.size { return false }
  could_go = row.parts.filter(part => could_use(lodge, row, part, cabin)).map(part => part.nights)
  lodge.closures.all(other => other.cabin != cabin or not other.nights.overlaps(row.nights))
    and plan.placements.all(other => other.cabin != cabin or not other.nights.overlaps(row.nights))
    and is_promised_first(lodge, booking, cabin, row.nights)
    and cover(could_go, row.nights)
}

fn is_promised_first(lodge: Lodge, booking: Size, cabin: Size, dates: Nights) -> Bool {
  claim if result {
    every night in dates.first..dates.end { rules.is_promised_first(lodge, booking, cabin, night) }
  }

  first = lodge.promises.find_where(promise => {
    promise.cabin == cabin
      and lodge.bookings.get(promise.booking) is some(sold)
      and sold.nights.overlaps(dates)
  }) else return false

  lodge.promises[first].booking == booking
    and lodge.bookings.get(booking) is some(sold)
    and sold.nights.first <= dates.first
    and dates.end <= sold.nights.end
}

// When the cabin is closed, promised or in use, in order of the first night.
fn taken_nights(lodge: Lodge, plan: Plan, cabin: Size) -> List<Nights> {
  claim every dates in result {
    every night in dates.first..dates.end { not rules.stands_free(lodge, plan, cabin, night) }
  }

  promised = lodge.promises
    .filter(promise => promise.cabin == cabin)
    .filter_map(promise => lodge.bookings.get(promise.booking)?.nights)
  (closed_or_in_use(lodge, plan, cabin) + promised).sorted_by(dates => dates.first)
}

fn closed_or_in_use(lodge: Lodge, plan: Plan, cabin: Size) -> List<Nights> {
  claim every dates in result {
    every night in dates.first..dates.end { not rules.stands_empty(lodge, plan, cabin, night) }
  }

  closed = lodge.closures.filter(row => row.cabin == cabin).map(row => row.nights)
  closed + plan.placements.filter(row => row.cabin == cabin).map(row => row.nights)
}

// It may miss a cover if the spans aren't in order of their first nights.
fn cover(spans: [Nights], wanted: Nights) -> Bool {
  claim if result {
    every night in wanted.first..wanted.end {
      any dates in spans { dates.has(night) }
    }
  }

  var reached = wanted.first
  for span in spans {
    // The spans so far leave no gap before `reached`.
    invariant every night in wanted.first..reached {
      any dates in spans { dates.has(night) }
    }

    if span.first > reached { break }
    reached = max(reached, span.end)
  }

  reached >= wanted.end
}

fn could_use(lodge: Lodge, row: Unplaced, part: Part, cabin: Size) -> Bool {
  require cabin < lodge.cabins.size
  claim result == rules.could_use(lodge, row, part, cabin)

  if part.guests.adults == 0 or not category_audit.suits(lodge, part.booking, cabin) {
    return false
  }

  if row.guests.adults > 1 { return true }
  row.guests.children < lodge.cabins[cabin].beds.places and row.parts.all(other => {
    not other.nights.overlaps(part.nights) or category_audit.suits(lodge, other.booking, cabin)
  })
}
