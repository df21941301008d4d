// Works out what staff have to do to the previous import to make it the new one.
import unicode
import ./import_file { Row }
import ./lodge { Labels }

pub data Edits { removed: List<Row>, added: List<Row> }

// Both lists keep the order of their files.
pub fn between(previous: [Row], current: [Row]) -> Edits {
  // Making the edits gives exactly the new import.
  claim every key: Row {
    lists(current, key)
      == ((lists(previous, key) and not lists(result.removed, key)) or lists(result.added, key))
  }

  // No edit is needless, or impossible.
  claim every row in result.removed { previous.has(row) and not lists(current, key_of(row)) }
  claim every row in result.added { current.has(row) and not lists(previous, key_of(row)) }

  Edits { removed: missing_from(current, previous), added: missing_from(previous, current) }
}

spec fn lists(rows: [Row], key: Row) -> Bool {
  any row in rows { key_of(row) == key }
}

fn missing_from(others: [Row], rows: [Row]) -> List<Row> {
  keys = Set.of(others.map(row => key_of(row)))
  rows.filter(row => not keys.has(key_of(row)))
}

// Two rows are the same if they differ only in case.
fn key_of(row: Row) -> Row {
  Row {
    ..row,
    labels: Labels {
      cabin: unicode.name_key(row.labels.cabin),
      party: unicode.name_key(row.labels.party),
      bookings: unicode.name_key(row.labels.bookings),
    },
  }
}
