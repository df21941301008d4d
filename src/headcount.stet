// The part of the audit that counts guests. It keeps books: a booking is a credit, a placement or
// a report is a debit, and each party's balance has to be zero on every night.
import ./beds { Guests }
import ./lodge { Lodge }
import ./nights { Nights }
import ./plan { Plan }
import ./rules { Age }

data Entry { party: Size, nights: Nights, guests: Guests, is_credit: Bool }

spec fn amount(entry: Entry, party: Int, night: Int, age: Age) -> Int {
  heads = rules.heads(entry.party, entry.nights, entry.guests, party, night, age)
  if entry.is_credit { heads } else { -heads }
}

spec fn balance(entries: [Entry], party: Int, night: Int, age: Age) -> Int {
  entries.sum(entry => amount(entry, party, night, age))
}

pub fn adds_up(lodge: Lodge, plan: Plan) -> Bool {
  claim if result { rules.every_guest_night_is_counted(lodge, plan) }

  entries = entries_of(lodge, plan)
  parties = Set.of(entries.map(entry => entry.party))
  if not parties.all(party => party_balances(entries, party)) { return false }
  prove every party: Int, night: Int, age: Age { balance(entries, party, night, age) == 0 } by {
    if not entries.any(entry => entry.party == party) {
      sum_bounds(entries, entry => amount(entry, party, night, age), 0, 0)
    }
  }

  true
}

fn entries_of(lodge: Lodge, plan: Plan) -> List<Entry> {
  claim every party: Int, night: Int, age: Age {
    balance(result, party, night, age) == rules.missing(lodge, plan, party, night, age)
  }

  booked = lodge.bookings.map(row => Entry {
    party: row.party,
    nights: row.nights,
    guests: row.guests,
    is_credit: true,
  })

  placed = plan.placements.map(row => Entry {
    party: row.party,
    nights: row.nights,
    guests: row.guests,
    is_credit: false,
  })

  reported = plan.unplaced.map(row => Entry {
    party: row.party,
    nights: row.nights,
    guests: row.guests,
    is_credit: false,
  })

  prove every party: Int, night: Int, age: Age {
    balance(booked, party, night, age) == lodge.bookings.sum(
      row => rules.heads(row.party, row.nights, row.guests, party, night, age)
    )
  }

  prove every party: Int, night: Int, age: Age {
    balance(placed, party, night, age) == -plan.placements.sum(
      row => rules.heads(row.party, row.nights, row.guests, party, night, age)
    )
  }

  // A guest who is reported counts just as one who is placed.
  prove every party: Int, night: Int, age: Age {
    balance(reported, party, night, age) == -plan.unplaced.sum(
      row => rules.heads(row.party, row.nights, row.guests, party, night, age)
    )
  }

  booked + placed + reported
}

fn party_balances(entries: [Entry], party: Size) -> Bool {
  claim if result {
    every night: Int, age: Age { balance(entries, party, night, age) == 0 }
  }

  own = entries.filter(entry => entry.party == party)
  if not own.all(
    entry => is_settled(own, party, entry.nights.first) and is_settled(own, party, entry.nights.end)
  ) {
    return false
  }

  prove every night: Int, age: Age { balance(entries, party, night, age) == 0 } by {
    edges_are_enough(own, party, night, age)
  }

  true
}

// A balance only changes where an entry begins or ends, so those are the only nights to look at.
proof fn edges_are_enough(entries: [Entry], party: Int, night: Int, age: Age) {
  require every entry in entries {
    balance(entries, party, entry.nights.first, age) == 0
      and balance(entries, party, entry.nights.end, age) == 0
  }

  claim balance(entries, party, night, age) == 0
  decreases night - nights.earliest + 1

  is_edge = entries.any(entry => entry.nights.first == night or entry.nights.end == night)
  if night >= nights.earliest and not is_edge { edges_are_enough(entries, party, night - 1, age) }
}

fn is_settled(entries: [Entry], party: Size, night: Int) -> Bool {
  claim result
    == (balance(entries, party, night, :adult) == 0 and balance(entries, party, night, :child) == 0)

  var adults = 0, children = 0
  for at, entry in entries {
    invariant adults == balance(entries[..at], party, night, :adult)
    invariant children == balance(entries[..at], party, night, :child)

    if entry.party != party or not entry.nights.has(night) { continue }
    sign = if entry.is_credit { 1 } else { -1 }
    adults += sign * entry.guests.adults
    children += sign * entry.guests.children
  }

  adults == 0 and children == 0
}
