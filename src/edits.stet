// Works out what staff have to do to the previous import to make it the new one.
import ./import_file { Row }
import ./switches { Switch }

pub data Edits { removed: List<Row>, switched: List<Switch> = [], added: List<Row> }

// Removals and additions keep the order of their files.
pub fn between(previous: [Row], current: [Row]) -> Edits {
  // Making the edits gives exactly the new import.
  claim every key: Row {
    lists(current, key)
      == ((lists(previous, key) and not lists(taken_out(result), key))
        or lists(put_in(result), key))
  }

  // No edit is needless, or impossible.
  claim every row in taken_out(result) { previous.has(row) and not lists(current, row.key()) }
  claim every row in put_in(result) { current.has(row) and not lists(previous, row.key()) }

  (going, coming) = (missing_from(current, previous), missing_from(previous, current))
  switched = switches.find(going, coming)
  Edits {
    removed: missing_from(switched.map(switch => switch.from), going),
    switched,
    added: missing_from(switched.map(switch => switch.to), coming),
  }
}

spec fn taken_out(edits: Edits) -> [Row] {
  edits.removed + edits.switched.map(switch => switch.from)
}

spec fn put_in(edits: Edits) -> [Row] { edits.switched.map(switch => switch.to) + edits.added }

spec fn lists(rows: [Row], key: Row) -> Bool {
  any row in rows { row.key() == key }
}

fn missing_from(others: [Row], rows: [Row]) -> List<Row> {
  keys = Set.of(others.map(row => row.key()))
  rows.filter(row => not keys.has(row.key()))
}
