// The part of the audit that sees that nobody is left out of a cabin that stands free. Without it,
// a plan that placed nobody would pass.
import ./category_audit
import ./lodge { Lodge }
import ./nights { Nights }
import ./plan { Part, Plan, Unplaced }
import ./rules

pub fn passes(lodge: Lodge, plan: Plan) -> Bool {
  claim if result { rules.nobody_is_left_out_needlessly(lodge, plan) }

  every cabin in 0..lodge.cabins.size {
    taken = taken_nights(lodge, plan, cabin)
    plan.unplaced.all(row => {
      row.parts.all(part => not could_use(lodge, row, part, cabin) or cover(taken, part.nights))
    })
  }
}

// When the cabin is closed, promised or in use, in order of the first night.
fn taken_nights(lodge: Lodge, plan: Plan, cabin: Size) -> List<Nights> {
  claim every dates in result {
    every night in dates.first..dates.end { not rules.stands_free(lodge, plan, cabin, night) }
  }

  closed = lodge.closures.filter(row => row.cabin == cabin).map(row => row.nights)
  in_use = plan.placements.filter(row => row.cabin == cabin).map(row => row.nights)
  promised = lodge.promises
    .filter(promise => promise.cabin == cabin)
    .filter_map(promise => lodge.bookings.get(promise.booking)?.nights)
  (closed + in_use + promised).sorted_by(dates => dates.first)
}

// It may miss a cover if the spans aren't in order of their first nights.
fn cover(spans: [Nights], wanted: Nights) -> Bool {
  claim if result {
    every night in wanted.first..wanted.end {
      any dates in spans { dates.has(night) }
    }
  }

  var reached = wanted.first
  for span in spans {
    // The spans so far leave no gap before `reached`.
    invariant every night in wanted.first..reached {
      any dates in spans { dates.has(night) }
    }

    if span.first > reached { break }
    reached = max(reached, span.end)
  }

  reached >= wanted.end
}

fn could_use(lodge: Lodge, row: Unplaced, part: Part, cabin: Size) -> Bool {
  require cabin < lodge.cabins.size
  claim result == rules.could_use(lodge, row, part, cabin)

  if part.guests.adults == 0 or not category_audit.suits(lodge, part.booking, cabin) {
    return false
  }

  if row.guests.adults > 1 { return true }
  row.guests.children < lodge.cabins[cabin].beds.places and row.parts.all(other => {
    not other.nights.overlaps(part.nights) or category_audit.suits(lodge, other.booking, cabin)
  })
}
