// Checks a plan against the lodge's own records. It shares nothing with the search, which is then
// free to be as clever as it likes.
import ./headcount
import ./lodge { Lodge }
import ./plan { Placement, Plan }
import ./rules

pub fn passes(lodge: Lodge, plan: Plan) -> Bool {
  claim if result { rules.is_safe(lodge, plan) }

  cabins_are_private(plan)
    and cabins_are_open(lodge, plan)
    and guests_fit(lodge, plan)
    and headcount.adds_up(lodge, plan)
}

fn cabins_are_private(plan: Plan) -> Bool {
  claim if result { rules.no_cabin_is_shared(plan) }

  every i, one in plan.placements {
    plan.placements[..i].all(other => {
      one.cabin != other.cabin or not one.nights.overlaps(other.nights)
    })
  }
}

fn cabins_are_open(lodge: Lodge, plan: Plan) -> Bool {
  claim if result { rules.no_closed_cabin_is_used(lodge, plan) }

  plan.placements.all(row => {
    lodge.closures.all(closure => {
      closure.cabin != row.cabin or not closure.nights.overlaps(row.nights)
    })
  })
}

fn guests_fit(lodge: Lodge, plan: Plan) -> Bool {
  claim result == (rules.everyone_has_a_bed(lodge, plan) and rules.every_cabin_has_an_adult(plan))

  plan.placements.all(row => {
    row.guests.adults > 0
      and lodge.cabins.get(row.cabin) is some(cabin)
      and cabin.beds.can_sleep(row.guests)
  })
}
