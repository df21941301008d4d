// The part of the audit that counts guests. It keeps books: a booking is a credit, a placement or
// a report is a debit, and each party's balance has to be zero on every night.
import ./beds { Guests }
import ./lodge { Lodge }
import ./nights { Nights }
import ./plan { Part, Plan }
import ./rules { Age }

data Entry { party: Size, nights: Nights, guests: Guests, is_credit: Bool }

spec fn amount(entry: Entry, party: Int, night: Int, age: Age) -> Int {
  heads = rules.heads(entry.party, entry.nights, entry.guests, party, night, age)
  if entry.is_credit { heads } else { -heads }
}

spec fn balance(entries: [Entry], party: Int, night: Int, age: Age) -> Int {
  entries.sum(entry => amount(entry, party, night, age))
}

pub fn adds_up(lodge: Lodge, plan: Plan) -> Bool {
  claim if result { rules.every_guest_night_is_counted(lodge, plan) }

  entries = entries_of(lodge, plan)
  by_party = entries.group_by(entry => entry.party)
  if not every party, own in by_party { party_balances(own, party) } { return false }
  prove every party: Int, night: Int, age: Age { balance(entries, party, night, age) == 0 } by {
    if Size.of(party) is some(key) and by_party.get(key) is some(own) {
      prove own == entries.filter(entry => entry.party == key)
      prove balance(own, party, night, age) == 0
    } else {
      // A party with no entries has nothing to balance.
      sum_bounds(entries, entry => amount(entry, party, night, age), 0, 0)
    }
  }

  true
}

fn entries_of(lodge: Lodge, plan: Plan) -> List<Entry> {
  claim every party: Int, night: Int, age: Age {
    balance(result, party, night, age) == rules.missing(lodge, plan, party, night, age)
  }

  booked = lodge.bookings.map(row => Entry {
    party: row.party,
    nights: row.nights,
    guests: row.guests,
    is_credit: true,
  })

  placed = plan.placements.map(row => Entry {
    party: row.party,
    nights: row.nights,
    guests: row.guests,
    is_credit: false,
  })

  reported = plan.unplaced.map(row => Entry {
    party: row.party,
    nights: row.nights,
    guests: row.guests,
    is_credit: false,
  })

  prove every party: Int, night: Int, age: Age {
    balance(booked, party, night, age) == lodge.bookings.sum(
      row => rules.heads(row.party, row.nights, row.guests, party, night, age)
    )
  }

  // A debit counts against what was booked.
  prove every party: Int, night: Int, age: Age {
    balance(placed, party, night, age) == -plan.placements.sum(
      row => rules.heads(row.party, row.nights, row.guests, party, night, age)
    )
  }

  // A guest who is reported counts just as one who is placed.
  prove every party: Int, night: Int, age: Age {
    balance(reported, party, night, age) == -plan.unplaced.sum(
      row => rules.heads(row.party, row.nights, row.guests, party, night, age)
    )
  }

  booked + placed + reported
}

pub fn bookings_add_up(lodge: Lodge, plan: Plan) -> Bool {
  claim if result { rules.every_booking_is_counted(lodge, plan) }

  parts = plan.placements.flat_map(row => row.parts) + plan.unplaced.flat_map(row => row.parts)
  by_booking = parts.group_by(part => part.booking)
  plan.placements.all(
    row => make_up(row.parts, row.nights, row.guests) and belong_to(lodge, row.parts, row.party)
  )
    and plan.unplaced.all(
      row => make_up(row.parts, row.nights, row.guests) and belong_to(lodge, row.parts, row.party)
    )
    and every at, booking in lodge.bookings {
      by_booking.get(at) is some(own) and make_up(own, booking.nights, booking.guests)
    }
}

fn belong_to(lodge: Lodge, parts: [Part], party: Size) -> Bool {
  claim result == rules.belong_to(lodge, parts, party)

  parts.all(part => part.guests.total() > 0 and lodge.bookings.get(part.booking)?.party == party)
}

fn make_up(parts: [Part], dates: Nights, guests: Guests) -> Bool {
  claim if result { rules.make_up(parts, dates, guests) }

  debits = parts.map(part => Entry {
    party: 0,
    nights: part.nights,
    guests: part.guests,
    is_credit: false,
  })

  prove every night: Int, age: Age {
    balance(debits, 0, night, age)
      == -parts.sum(part => rules.heads_on(part.nights, part.guests, night, age))
  }

  party_balances(debits + [Entry { party: 0, nights: dates, guests, is_credit: true }], 0)
}

fn party_balances(entries: [Entry], party: Size) -> Bool {
  claim if result {
    every night: Int, age: Age { balance(entries, party, night, age) == 0 }
  }

  own = entries.filter(entry => entry.party == party)
  if not own.all(
    entry => is_settled(own, party, entry.nights.first) and is_settled(own, party, entry.nights.end)
  ) {
    return false
  }

  prove every night: Int, age: Age { balance(entries, party, night, age) == 0 } by {
    edges_are_enough(own, party, night, age)
  }

  true
}

// A balance only changes where an entry begins or ends, so those are the only nights to look at.
proof fn edges_are_enough(entries: [Entry], party: Int, night: Int, age: Age) {
  require every entry in entries {
    balance(entries, party, entry.nights.first, age) == 0
      and balance(entries, party, entry.nights.end, age) == 0
  }

  claim balance(entries, party, night, age) == 0
  decreases night - nights.earliest + 1

  is_edge = entries.any(entry => entry.nights.first == night or entry.nights.end == night)
  if night >= nights.earliest and not is_edge { edges_are_enough(entries, party, night - 1, age) }
}

fn is_settled(entries: [Entry], party: Size, night: Int) -> Bool {
  claim result
    == (balance(entries, party, night, :adult) == 0 and balance(entries, party, night, :child) == 0)

  var adults = 0, children = 0
  for at, entry in entries {
    invariant adults == balance(entries[..at], party, night, :adult)
    invariant children == balance(entries[..at], party, night, :child)

    if entry.party != party or not entry.nights.has(night) { continue }
    sign = if entry.is_credit { 1 } else { -1 }
    adults += sign * entry.guests.adults
    children += sign * entry.guests.children
  }

  adults == 0 and children == 0
}
