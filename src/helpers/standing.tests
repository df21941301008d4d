// Restates rule 11 of NOTES.md, that guests whose previous rows stand keep their beds. It calls
// nothing of the planner's or the audit's.
import random
import ../beds { Guests }
import ../lodge { Lodge, PreviousRow }
import ../nights
import ./judge { is_closed, is_here, promised_to, suits }
import ./lodges
import ./runs { Run, run }
import ./samples { people }

// A row that stands on some night, with those of its guests who are still booked.
pub data Claim { cabin: Size, bookings: List<Size>, guests: Guests }

// Rows that mix parties, or two bookings with adults, are left out.
pub fn claim_of(sample: Lodge, row: PreviousRow, party: Int, night: Int) -> Claim? {
  cabin = try row.cabin
  bookings = row.bookings.filter(at => is_here(sample.bookings[at], night))
  booked = bookings.map(at => sample.bookings[at])
  guests = people(
    min(row.guests.adults, booked.sum(own => own.guests.adults)),
    min(row.guests.children, booked.sum(own => own.guests.children)),
  )

  is_theirs = if promised_to(sample, cabin, night) is some(owner) {
    bookings.has(owner)
  } else {
    booked.all(own => suits(sample, own, cabin))
  }

  stands = row.nights.has(night)
    and booked.all(own => own.party == party)
    and booked.count(own => own.guests.adults > 0) == 1
    and guests.adults > 0
    and not is_closed(sample, cabin, night)
    and sample.cabins[cabin].beds.can_sleep(guests)
    and is_theirs
  if stands { Claim { cabin, bookings, guests } } else { none }
}

// `is_as_booked` says whether a party's rows are still true to its bookings.
pub fn check_beds_are_kept(again: Run, is_as_booked: fn(Size) -> Bool) {
  (sample, rows) = (again.lodge, again.papers.rows[..])
  previous = sample.previous else panic("there was one")
  for party in 0..sample.parties.size {
    for night in 0..12 {
      claims = previous.filter_map(row => claim_of(sample, row, party, night))
      here = sample.bookings.filter(own => own.party == party and is_here(own, night))
      has_new_promise = any cabin in 0..sample.cabins.size {
        promised_to(sample, cabin, night) is some(owner)
          and sample.bookings[owner].party == party
          and not claims.any(own => own.cabin == cabin)
      }

      if has_new_promise { continue }
      placed = rows.filter(row => row.party == party and row.nights.has(night))
      if here.any(own => own.guests.adults == 0) {
        // A promise to children alone also decides which booking's adult joins them.
        picks_a_host = here.count(own => own.guests.adults > 0) > 1 and claims.any(own => {
          promised_to(sample, own.cabin, night) is some(owner)
            and sample.bookings[owner].guests.adults == 0
        })

        if picks_a_host or not is_as_booked(party) { continue }
        expect placed.sum(row => row.guests.adults) >= claims.sum(own => own.guests.adults)
        expect placed.sum(row => row.guests.children) >= claims.sum(own => own.guests.children)
        continue
      }

      for at, booking in sample.bookings {
        own = claims.filter(one => one.bookings == [at])
        if own.is_empty() { continue }
        adults = min(own.sum(one => one.guests.adults), booking.guests.adults)
        children = min(own.sum(one => one.guests.children), booking.guests.children)
        leaves_children = adults == booking.guests.adults and children < booking.guests.children
        if leaves_children or (children > 0 and own.size > adults) { continue }
        theirs = placed.filter(row => row.bookings.has(at))
        expect theirs.sum(row => row.guests.adults) >= adults
        expect theirs.sum(row => row.guests.children) >= children
      }
    }
  }
}

fn bookings_of(sample: Lodge, party: Str) -> List<(Text, nights.Nights, Guests)> {
  own = sample.bookings.filter(row => sample.parties[row.party] == party)
  own.map(row => (row.reference, row.nights, row.guests))
}

// Returns the run after the files were changed.
pub fn check_second_run(seed: Int, max_effort: Int) -> Run {
  var rng = random.new(seed)
  before = lodges.any_lodge(seed)
  after = lodges.changed(before, edit rng)
  again = run(after, run(before, none, max_effort).import_text, max_effort)
  check_beds_are_kept(again, party => {
    name = again.lodge.parties[party]
    bookings_of(before, name) == bookings_of(after, name)
  })

  again
}
