// Works out what staff have to do to the previous import to make it the new one.
import ./import_file { Row }
import ./switches { Switch, changes_only_cabin, clash, has_no_repeats, use_each_row_once }

pub data Changes { removed: List<Row>, switched: List<Switch> = [], added: List<Row> }

// Removals and additions keep the order of their files.
pub fn between(previous: [Row], current: [Row]) -> Changes {
  // Making the changes gives exactly the new import.
  claim every key: Row {
    lists(current, key)
      == ((lists(previous, key) and not takes_out(result, key)) or puts_in(result, key))
  }

  // No change is needless, or impossible.
  claim every row in result.removed { previous.has(row) and not lists(current, row.key()) }
  claim every row in result.added { current.has(row) and not lists(previous, row.key()) }
  claim every switch in result.switched {
    previous.has(switch.from)
      and not lists(current, switch.from.key())
      and current.has(switch.to)
      and not lists(previous, switch.to.key())
  }

  // No row is in two lines.
  claim if has_no_repeats(previous) and has_no_repeats(current) {
    use_each_row_once(result.switched)
  }

  claim every switch in result.switched {
    not lists(result.removed, switch.from.key()) and not lists(result.added, switch.to.key())
  }

  // A switch never hides a change of dates, guests, party or bookings.
  claim every switch in result.switched { changes_only_cabin(switch) }

  // Nor does it go into a cabin that a later switch has yet to leave.
  claim every at, switch in result.switched {
    every later in at..result.switched.size { not clash(switch.to, result.switched[later].from) }
  }

  (going, coming) = (missing_from(current, previous), missing_from(previous, current))
  switched = switches.find(going, coming)
  Changes {
    removed: missing_from(switched.map(switch => switch.from), going),
    switched,
    added: missing_from(switched.map(switch => switch.to), coming),
  }
}

spec fn takes_out(changes: Changes, key: Row) -> Bool {
  lists(changes.removed, key) or any switch in changes.switched { switch.from.key() == key }
}

spec fn puts_in(changes: Changes, key: Row) -> Bool {
  lists(changes.added, key) or any switch in changes.switched { switch.to.key() == key }
}

spec fn lists(rows: [Row], key: Row) -> Bool {
  any row in rows { row.key() == key }
}

fn missing_from(others: [Row], rows: [Row]) -> List<Row> {
  claim every row in result { rows.has(row) and not lists(others, row.key()) }
  claim every row in rows { lists(others, row.key()) or result.has(row) }
  claim if has_no_repeats(rows) { has_no_repeats(result) }

  keys = Set.of(others.map(row => row.key()))
  rows.filter(row => not keys.has(row.key()))
}
