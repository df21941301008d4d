// What makes a plan safe to import. These are definitions for proofs, and never run: the audit is
// proved to accept only plans that meet them.
import ./beds { Guests }
import ./lodge { Booking, Lodge, PreviousRow, Promise }
import ./nights { Nights }
import ./plan { BrokenPromise, ListedMove, Part, Placement, Plan, Unplaced }

pub spec fn is_safe(lodge: Lodge, plan: Plan) -> Bool {
  no_cabin_is_shared(plan)
    and no_closed_cabin_is_used(lodge, plan)
    and everyone_has_a_bed(lodge, plan)
    and every_cabin_has_an_adult(plan)
    and every_guest_night_is_counted(lodge, plan)
    and every_booking_is_counted(lodge, plan)
    and bookings_have_own_cabins(lodge, plan)
    and nobody_is_downgraded(lodge, plan)
    and every_promise_is_respected(lodge, plan)
    and promises_break_only_if_they_must(lodge, plan)
    and promises_are_kept_for_everyone(lodge, plan)
    and nobody_is_left_out_needlessly(lodge, plan)
    and no_empty_cabin_is_hidden(lodge, plan)
    and held_cabins_are_as_reported(lodge, plan)
    and every_move_is_listed(lodge, plan)
    and every_listed_move_happens(plan)
    and given_beds_are_kept(lodge, plan)
}

// This covers two rows of one party too, so a cabin's guests on a night are those of a single row.
pub spec fn no_cabin_is_shared(plan: Plan) -> Bool {
  every i, one in plan.placements {
    every j, other in plan.placements {
      every night: Int {
        if i != j and one.nights.has(night) and other.nights.has(night) { one.cabin != other.cabin }
      }
    }
  }
}

pub spec fn is_closed(lodge: Lodge, cabin: Int, night: Int) -> Bool {
  any closure in lodge.closures { closure.cabin == cabin and closure.nights.has(night) }
}

pub spec fn no_closed_cabin_is_used(lodge: Lodge, plan: Plan) -> Bool {
  every row in plan.placements {
    every night in row.nights.first..row.nights.end { not is_closed(lodge, row.cabin, night) }
  }
}

pub spec fn everyone_has_a_bed(lodge: Lodge, plan: Plan) -> Bool {
  every row in plan.placements {
    lodge.cabins.get(row.cabin) is some(cabin)
      and row.guests.adults <= cabin.beds.adult_places
      and row.guests.adults + row.guests.children <= cabin.beds.places
  }
}

// A row's guests are all from one party, so its children are with an adult of their own.
pub spec fn every_cabin_has_an_adult(plan: Plan) -> Bool {
  every row in plan.placements { row.guests.adults >= 1 }
}

pub type Age = adult | child

// The guests of one age that a row, which is `owner`'s, has for `party` on `night`.
pub spec fn heads(
  owner: Int,
  dates: Nights,
  guests: Guests,
  party: Int,
  night: Int,
  age: Age,
) -> Int {
  if owner != party or not dates.has(night) { return 0 }
  if age is :adult { guests.adults } else { guests.children }
}

// The guests who are booked, less those who are placed and those who are reported.
pub spec fn missing(lodge: Lodge, plan: Plan, party: Int, night: Int, age: Age) -> Int {
  lodge.bookings.sum(row => heads(row.party, row.nights, row.guests, party, night, age))
    - plan.placements.sum(row => heads(row.party, row.nights, row.guests, party, night, age))
    - plan.unplaced.sum(row => heads(row.party, row.nights, row.guests, party, night, age))
}

pub spec fn every_guest_night_is_counted(lodge: Lodge, plan: Plan) -> Bool {
  every party: Int, night: Int, age: Age { missing(lodge, plan, party, night, age) == 0 }
}

pub spec fn heads_on(dates: Nights, guests: Guests, night: Int, age: Age) -> Int {
  if not dates.has(night) { return 0 }
  if age is :adult { guests.adults } else { guests.children }
}

// On every night, the parts have just these guests.
pub spec fn make_up(parts: [Part], dates: Nights, guests: Guests) -> Bool {
  every night: Int, age: Age {
    parts.sum(part => heads_on(part.nights, part.guests, night, age))
      == heads_on(dates, guests, night, age)
  }
}

// Each part has some guests, from a booking of this party.
pub spec fn belong_to(lodge: Lodge, parts: [Part], party: Int) -> Bool {
  every part in parts {
    lodge.bookings.get(part.booking) is some(booking)
      and booking.party == party
      and part.guests.adults + part.guests.children > 0
  }
}

pub spec fn all_parts(plan: Plan) -> [Part] {
  plan.placements.flat_map(row => row.parts) + plan.unplaced.flat_map(row => row.parts)
}

// The bookings that a row names are really those whose guests it has, which the rules below rely
// on.
pub spec fn every_booking_is_counted(lodge: Lodge, plan: Plan) -> Bool {
  (every row in plan.placements {
    make_up(row.parts, row.nights, row.guests) and belong_to(lodge, row.parts, row.party)
  })
    and (every row in plan.unplaced {
      make_up(row.parts, row.nights, row.guests) and belong_to(lodge, row.parts, row.party)
    })
    and every at, booking in lodge.bookings {
      make_up(all_parts(plan).filter(part => part.booking == at), booking.nights, booking.guests)
    }
}

pub spec fn has_guests_of(row: Placement, booking: Int, night: Int) -> Bool {
  any part in row.parts { part.booking == booking and part.nights.has(night) }
}

pub spec fn is_for_children_alone(lodge: Lodge, booking: Int) -> Bool {
  lodge.bookings.get(booking) is some(sold) and sold.guests.adults == 0
}

pub spec fn has_one_host(lodge: Lodge, row: Placement) -> Bool {
  every one in row.parts {
    every other in row.parts {
      every night: Int {
        if one.booking != other.booking and one.nights.has(night) and other.nights.has(night) {
          is_for_children_alone(lodge, one.booking) or is_for_children_alone(lodge, other.booking)
        }
      }
    }
  }
}

// Only children who were booked alone share another booking's cabin.
pub spec fn bookings_have_own_cabins(lodge: Lodge, plan: Plan) -> Bool {
  every row in plan.placements { has_one_host(lodge, row) }
}

// Children who were booked alone go with an adult, so any category of their rank will do for them.
pub spec fn suits(lodge: Lodge, at: Int, cabin: Int) -> Bool {
  lodge.bookings.get(at) is some(booking)
    and lodge.cabins.get(cabin) is some(offered)
    and lodge.categories.get(booking.category) is some(sold)
    and lodge.categories.get(offered.category) is some(given)
    and (offered.category == booking.category
      or given.rank > sold.rank
      or (given.rank == sold.rank and is_for_children_alone(lodge, at)))
}

// The cabin was promised to a booking that is in it on this night.
pub spec fn keeps_a_promise(lodge: Lodge, row: Placement, night: Int) -> Bool {
  any promise in lodge.promises {
    promise.cabin == row.cabin and has_guests_of(row, promise.booking, night)
  }
}

pub spec fn nobody_is_downgraded(lodge: Lodge, plan: Plan) -> Bool {
  every row in plan.placements {
    every part in row.parts {
      every night in part.nights.first..part.nights.end {
        suits(lodge, part.booking, row.cabin) or keeps_a_promise(lodge, row, night)
      }
    }
  }
}

pub spec fn is_promised(lodge: Lodge, promise: Promise, cabin: Int, night: Int) -> Bool {
  promise.cabin == cabin
    and lodge.bookings.get(promise.booking) is some(booking)
    and booking.nights.has(night)
}

// On this night the booking is in the cabin, or staff are told that it isn't. Nobody is in it
// without them, unless an earlier promise was made for the same cabin and night.
pub spec fn is_respected(lodge: Lodge, plan: Plan, at: Int, party: Int, night: Int) -> Bool {
  require 0 <= at < lodge.promises.size

  (cabin, booking) = (lodge.promises[at].cabin, lodge.promises[at].booking)
  is_kept = any row in plan.placements {
    row.cabin == cabin
      and row.nights.has(night)
      and row.party == party
      and has_guests_of(row, booking, night)
  }

  is_traded = any row in plan.placements {
    row.cabin == cabin
      and row.nights.has(night)
      and (row.party != party or not has_guests_of(row, booking, night))
  }

  is_reported = any report in plan.broken_promises {
    report.promise == at and report.nights.has(night)
  }

  is_second = any earlier in lodge.promises[..at] { is_promised(lodge, earlier, cabin, night) }
  (is_kept or is_reported) and (is_second or not is_traded)
}

pub spec fn every_promise_is_respected(lodge: Lodge, plan: Plan) -> Bool {
  every at, promise in lodge.promises {
    lodge.bookings.get(promise.booking) is some(booking)
      and every night in booking.nights.first..booking.nights.end {
        is_respected(lodge, plan, at, booking.party, night)
      }
  }
}

pub spec fn is_spoken_for(lodge: Lodge, cabin: Int, night: Int) -> Bool {
  any promise in lodge.promises { is_promised(lodge, promise, cabin, night) }
}

pub spec fn places_beside_an_adult(lodge: Lodge, cabin: Int) -> Int {
  if lodge.cabins.get(cabin) is some(found) { found.beds.places - 1 } else { 0 }
}

// Each promised cabin that a booking is in ties down one of its adults. Its last adult can only be
// spared for another if the children would all fit, since none may be left over alone. `rows` are
// those of the booking's party.
pub spec fn can_spare_an_adult(
  lodge: Lodge,
  rows: [Placement],
  at: Int,
  cabin: Int,
  night: Int,
) -> Bool {
  host = lodge.bookings.get(at) else return false
  tied =
    rows.filter(row => has_guests_of(row, at, night) and is_spoken_for(lodge, row.cabin, night))
  alone = lodge.bookings.filter(
    other => other.party == host.party and other.guests.adults == 0 and other.nights.has(night)
  )
  children = host.guests.children + alone.sum(other => other.guests.children)
  places =
    tied.sum(row => places_beside_an_adult(lodge, row.cabin)) + places_beside_an_adult(lodge, cabin)
  free_adults = host.guests.adults - tied.size
  free_adults > 1 or (free_adults == 1 and children <= places)
}

// Children who were booked alone need a child who isn't in another of their promised cabins, a bed
// for that child, and any of the party's adults.
pub spec fn could_fill(lodge: Lodge, rows: [Placement], promise: Promise, night: Int) -> Bool {
  booking = lodge.bookings.get(promise.booking) else return false
  if booking.guests.adults > 0 {
    return can_spare_an_adult(lodge, rows, promise.booking, promise.cabin, night)
  }

  kept = rows.count(row => {
    has_guests_of(row, promise.booking, night)
      and any own in lodge.promises { own.booking == promise.booking and own.cabin == row.cabin }
  })

  kept < booking.guests.children
    and places_beside_an_adult(lodge, promise.cabin) > 0
    and any at, host in lodge.bookings {
      host.party == booking.party
        and host.nights.has(night)
        and can_spare_an_adult(lodge, rows, at, promise.cabin, night)
    }
}

// On each night of the report, the promise is really broken, and for the reason that it gives.
pub spec fn is_justified(lodge: Lodge, plan: Plan, report: BrokenPromise) -> Bool {
  promise = lodge.promises.get(report.promise) else return false
  booking = lodge.bookings.get(promise.booking) else return false
  rows = plan.placements.filter(row => row.party == booking.party)
  every night in report.nights.first..report.nights.end {
    is_kept = any row in rows {
      row.cabin == promise.cabin and has_guests_of(row, promise.booking, night)
    }

    booking.nights.has(night) and not is_kept and match report.reason {
      :closed => is_closed(lodge, promise.cabin, night)
      :promised_to(first) => any earlier in lodge.promises[..report.promise] {
        earlier.booking == first and is_promised(lodge, earlier, promise.cabin, night)
      }
      :cannot_fill => not could_fill(lodge, rows, promise, night)
    }
  }
}

pub spec fn promises_break_only_if_they_must(lodge: Lodge, plan: Plan) -> Bool {
  every report in plan.broken_promises { is_justified(lodge, plan, report) }
}

pub spec fn has_lone_children(lodge: Lodge, party: Int, night: Int) -> Bool {
  any booking in lodge.bookings {
    booking.party == party and booking.guests.adults == 0 and booking.nights.has(night)
  }
}

pub spec fn have_beds_for(lodge: Lodge, rows: [Placement], guests: Guests) -> Bool {
  guests.adults <= rows.sum(row => lodge.cabins.get(row.cabin)?.beds.adult_places else 0)
    and guests.adults + guests.children
      <= rows.sum(row => lodge.cabins.get(row.cabin)?.beds.places else 0)
}

// If the promised cabins that a booking is in have beds for all its guests, they are all there. But
// its adults may be needed elsewhere for children who were booked alone.
pub spec fn is_together(lodge: Lodge, rows: [Placement], at: Int, night: Int) -> Bool {
  booking = lodge.bookings.get(at) else return false
  kept = rows.filter(row => has_guests_of(row, at, night))
  inside = kept.sum(row => row.guests.adults + row.guests.children)
  inside == booking.guests.adults + booking.guests.children
    or not have_beds_for(lodge, kept, booking.guests)
    or has_lone_children(lodge, booking.party, night)
}

pub spec fn is_kept_for_everyone(lodge: Lodge, plan: Plan, at: Int) -> Bool {
  booking = lodge.bookings.get(at) else return false
  own = lodge.promises.filter(promise => promise.booking == at)
  rows = plan.placements.filter(
    row => row.party == booking.party and own.any(promise => promise.cabin == row.cabin)
  )
  every night in booking.nights.first..booking.nights.end { is_together(lodge, rows, at, night) }
}

pub spec fn promises_are_kept_for_everyone(lodge: Lodge, plan: Plan) -> Bool {
  every promise in lodge.promises { is_kept_for_everyone(lodge, plan, promise.booking) }
}

pub spec fn stands_empty(lodge: Lodge, plan: Plan, cabin: Int, night: Int) -> Bool {
  not is_closed(lodge, cabin, night)
    and not any row in plan.placements { row.cabin == cabin and row.nights.has(night) }
}

pub spec fn stands_free(lodge: Lodge, plan: Plan, cabin: Int, night: Int) -> Bool {
  stands_empty(lodge, plan, cabin, night) and not is_spoken_for(lodge, cabin, night)
}

// One of the part's adults could have the cabin, either because another is left to be with the
// children, or because they could all go in too.
pub spec fn could_use(lodge: Lodge, row: Unplaced, part: Part, cabin: Int) -> Bool {
  offered = lodge.cabins.get(cabin) else return false
  all_could_go = 1 + row.guests.children <= offered.beds.places and every other in row.parts {
    if other.nights.overlaps(part.nights) { suits(lodge, other.booking, cabin) }
  }

  part.guests.adults > 0
    and suits(lodge, part.booking, cabin)
    and (row.guests.adults > 1 or all_could_go)
}

pub spec fn nobody_is_left_out_needlessly(lodge: Lodge, plan: Plan) -> Bool {
  every cabin in 0..lodge.cabins.size {
    every row in plan.unplaced {
      every part in row.parts {
        every night in part.nights.first..part.nights.end {
          not (could_use(lodge, row, part, cabin) and stands_free(lodge, plan, cabin, night))
        }
      }
    }
  }
}

// Nobody is told only that the lodge is overbooked while a cabin that could take them is empty.
pub spec fn no_empty_cabin_is_hidden(lodge: Lodge, plan: Plan) -> Bool {
  every cabin in 0..lodge.cabins.size {
    every row in plan.unplaced {
      if row.reason is :overbooked | :repairs {
        every part in row.parts {
          every night in part.nights.first..part.nights.end {
            not (could_use(lodge, row, part, cabin) and stands_empty(lodge, plan, cabin, night))
          }
        }
      }
    }
  }
}

pub spec fn is_promised_first(lodge: Lodge, booking: Int, cabin: Int, night: Int) -> Bool {
  any at, promise in lodge.promises {
    promise.booking == booking
      and is_promised(lodge, promise, cabin, night)
      and not any earlier in lodge.promises[..at] { is_promised(lodge, earlier, cabin, night) }
  }
}

// On each of the row's nights, one call to that booking would free a cabin for some of its guests.
pub spec fn is_held_empty(
  lodge: Lodge,
  plan: Plan,
  row: Unplaced,
  cabin: Int,
  booking: Int,
) -> Bool {
  every night in row.nights.first..row.nights.end {
    stands_empty(lodge, plan, cabin, night)
      and is_promised_first(lodge, booking, cabin, night)
      and any part in row.parts {
        part.nights.has(night) and could_use(lodge, row, part, cabin)
      }
  }
}

pub spec fn held_cabins_are_as_reported(lodge: Lodge, plan: Plan) -> Bool {
  every row in plan.unplaced {
    if row.reason is :held_empty(cabin, booking) { is_held_empty(lodge, plan, row, cabin, booking) }
  }
}

pub spec fn of_age(guests: Guests, age: Age) -> Int {
  if age is :adult { guests.adults } else { guests.children }
}

pub spec fn heads_of(parts: [Part], booking: Int, night: Int, age: Age) -> Int {
  parts.sum(part => if part.booking == booking {
    heads_on(part.nights, part.guests, night, age)
  } else {
    0
  })
}

// How many too many a cabin has once a day's listed moves are made, given that day's rows.
pub spec fn evicted(
  ended: [Placement],
  begun: [Placement],
  made: [ListedMove],
  cabin: Int,
  age: Age,
) -> Int {
  had = ended.sum(row => if row.cabin == cabin { of_age(row.guests, age) } else { 0 })
  has = begun.sum(row => if row.cabin == cabin { of_age(row.guests, age) } else { 0 })
  left = made.sum(move => if move.from == cabin { of_age(move.guests, age) } else { 0 })
  came = made.sum(move => if move.to == cabin { of_age(move.guests, age) } else { 0 })
  max(had - left + came - has, 0)
}

// Those of a party who lose their cabin on this day with no listed move are no more than go home or
// are reported as unplaced. Guests whose booking ends as another begins don't go home.
pub spec fn party_is_accounted_for(
  cabin_count: Int,
  booked: [Booking],
  rows: [Placement],
  unplaced: [Unplaced],
  moves: [ListedMove],
  day: Int,
  age: Age,
) -> Bool {
  ended = rows.filter(row => row.nights.end == day)
  begun = rows.filter(row => row.nights.first == day)
  made = moves.filter(move => move.day == day)
  departing = booked.sum(row => if row.nights.end == day { of_age(row.guests, age) } else { 0 })
    - booked.sum(row => if row.nights.first == day { of_age(row.guests, age) } else { 0 })
  range_list(0, cabin_count).sum(cabin => evicted(ended, begun, made, cabin, age))
    <= max(departing, 0) + unplaced.sum(row => heads_on(row.nights, row.guests, day, age))
}

// If a booking goes on after a part of it ends, those guests are still in the cabin, are reported
// as unplaced, or have a move out of it that names the booking. This catches two bookings that swap
// cabins, which leaves the party's headcounts as they were.
pub spec fn part_is_accounted_for(
  lodge: Lodge,
  rows: [Placement],
  unplaced: [Unplaced],
  moves: [ListedMove],
  cabin: Int,
  part: Part,
  age: Age,
) -> Bool {
  (booking, day) = (part.booking, part.nights.end)
  stayed = rows.filter(row => row.cabin == cabin).flat_map(row => row.parts)
  left_out = unplaced.flat_map(row => row.parts)
  moved =
    moves.filter(move => move.day == day and move.from == cabin and move.bookings.has(booking))

  (lodge.bookings.get(booking) is some(sold) and sold.nights.end == day)
    or of_age(part.guests, age)
      <= heads_of(stayed, booking, day, age)
        + heads_of(left_out, booking, day, age)
        + moved.sum(move => of_age(move.guests, age))
}

pub spec fn ending_is_accounted_for(lodge: Lodge, plan: Plan, ending: Placement) -> Bool {
  booked = lodge.bookings.filter(row => row.party == ending.party)
  rows = plan.placements.filter(row => row.party == ending.party)
  unplaced = plan.unplaced.filter(row => row.party == ending.party)
  moves = plan.moves.filter(row => row.party == ending.party)
  every age: Age {
    party_is_accounted_for(lodge.cabins.size, booked, rows, unplaced, moves, ending.nights.end, age)
      and every part in ending.parts {
        part_is_accounted_for(lodge, rows, unplaced, moves, ending.cabin, part, age)
      }
  }
}

// Guests only leave a cabin on a day when one of their party's rows ends.
pub spec fn every_move_is_listed(lodge: Lodge, plan: Plan) -> Bool {
  every row in plan.placements { ending_is_accounted_for(lodge, plan, row) }
}

// The guests are in one cabin until that day, and in the other from it. `rows` are their party's.
pub spec fn happens(rows: [Placement], move: ListedMove) -> Bool {
  (adults, children) = (move.guests.adults, move.guests.children)
  move.from != move.to
    and adults + children > 0
    and (any row in rows {
      row.cabin == move.from
        and row.nights.end == move.day
        and row.guests.adults >= adults
        and row.guests.children >= children
    })
    and any row in rows {
      row.cabin == move.to
        and row.nights.first == move.day
        and row.guests.adults >= adults
        and row.guests.children >= children
    }
}

pub spec fn every_listed_move_happens(plan: Plan) -> Bool {
  every move in plan.moves {
    happens(plan.placements.filter(row => row.party == move.party), move)
  }
}

// The row's cabin would still do on this night for those of its guests who are still booked.
pub spec fn stands(lodge: Lodge, row: PreviousRow, at: Int, night: Int) -> Bool {
  booking = lodge.bookings.get(at) else return false
  cabin = row.cabin else return false
  offered = lodge.cabins.get(cabin) else return false
  adults = min(row.guests.adults, booking.guests.adults)
  children = min(row.guests.children, booking.guests.children)
  1 <= adults <= offered.beds.adult_places
    and adults + children <= offered.beds.places
    and not is_closed(lodge, cabin, night)
    and if is_spoken_for(lodge, cabin, night) {
      is_promised_first(lodge, at, cabin, night)
    } else {
      suits(lodge, at, cabin)
    }
}

// It's unclear whose guests a row has if it names another booking of that night.
pub spec fn is_shared(lodge: Lodge, row: PreviousRow, at: Int, night: Int) -> Bool {
  any other in row.bookings {
    other != at and lodge.bookings.get(other) is some(sold) and sold.nights.has(night)
  }
}

// The booking has beds for the guests of its standing rows, unless it was promised some other cabin
// or its party's children may need the adults elsewhere. `rows` are the previous ones that name it,
// and `placed` are its parts that have beds.
pub spec fn keeps_its_beds(
  lodge: Lodge,
  rows: [PreviousRow],
  placed: [Part],
  at: Int,
  night: Int,
) -> Bool {
  booking = lodge.bookings.get(at) else return false
  standing = rows.filter(row => row.nights.has(night) and stands(lodge, row, at, night))
  adults = min(standing.sum(row => row.guests.adults), booking.guests.adults)
  children = min(standing.sum(row => row.guests.children), booking.guests.children)
  (heads_of(placed, at, night, :adult) >= adults
      and heads_of(placed, at, night, :child) >= children)
    or (adults == booking.guests.adults and children < booking.guests.children)
    or (children > 0 and standing.size > adults)
    or has_lone_children(lodge, booking.party, night)
    or (any row in rows { row.nights.has(night) and is_shared(lodge, row, at, night) })
    or any promise in lodge.promises {
      promise.booking == at and not standing.any(row => row.cabin == promise.cabin)
    }
}

pub spec fn is_rightly_left_out(
  lodge: Lodge,
  previous: [PreviousRow],
  housed: [Part],
  part: Part,
) -> Bool {
  rows = previous.filter(row => row.bookings.has(part.booking))
  placed = housed.filter(own => own.booking == part.booking)
  every night in part.nights.first..part.nights.end {
    keeps_its_beds(lodge, rows, placed, part.booking, night)
  }
}

// Every guest is counted, so only a booking with some unplaced can have lost a bed.
pub spec fn given_beds_are_kept(lodge: Lodge, plan: Plan) -> Bool {
  previous = lodge.previous else return true
  housed = plan.placements.flat_map(row => row.parts)
  every row in plan.unplaced {
    every part in row.parts { is_rightly_left_out(lodge, previous, housed, part) }
  }
}
