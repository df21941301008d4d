// What makes a plan safe to import. These are definitions for proofs, and never run: the audit is
// proved to accept only plans that meet them.
import ./lodge { Lodge }
import ./plan { Plan }

pub spec fn is_safe(lodge: Lodge, plan: Plan) -> Bool {
  no_cabin_is_shared(plan)
    and no_closed_cabin_is_used(lodge, plan)
    and everyone_has_a_bed(lodge, plan)
    and every_cabin_has_an_adult(plan)
}

// This covers two rows of one party too, so a cabin's guests on a night are those of a single row.
pub spec fn no_cabin_is_shared(plan: Plan) -> Bool {
  every i, one in plan.placements {
    every j, other in plan.placements {
      every night: Int {
        if i != j and one.nights.has(night) and other.nights.has(night) { one.cabin != other.cabin }
      }
    }
  }
}

pub spec fn is_closed(lodge: Lodge, cabin: Int, night: Int) -> Bool {
  any closure in lodge.closures { closure.cabin == cabin and closure.nights.has(night) }
}

pub spec fn no_closed_cabin_is_used(lodge: Lodge, plan: Plan) -> Bool {
  every row in plan.placements {
    every night in row.nights.first..row.nights.end { not is_closed(lodge, row.cabin, night) }
  }
}

pub spec fn everyone_has_a_bed(lodge: Lodge, plan: Plan) -> Bool {
  every row in plan.placements {
    lodge.cabins.get(row.cabin) is some(cabin)
      and row.guests.adults <= cabin.beds.adult_places
      and row.guests.adults + row.guests.children <= cabin.beds.places
  }
}

// A row's guests are all from one party, so its children are with an adult of their own.
pub spec fn every_cabin_has_an_adult(plan: Plan) -> Bool {
  every row in plan.placements { row.guests.adults >= 1 }
}
