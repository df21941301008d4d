import ./samples { people, span }

fn row_in(cabin: Str, party: Str = "Silva", bookings: Str = "B1 + B2") -> Row {
  Row { labels: Labels { cabin, party, bookings }, nights: span(1, 3), guests: people(2) }
}

test "a row that differs only in case is no change" {
  expect between([row_in("ONÇA", "silva", "b1 + b2")], [row_in("Onça")])
    == Edits { removed: [], added: [] }
}

test "a row that differs in any cell is removed and added" {
  before = row_in("Boto")
  after = each(
    row_in("Tatu"),
    row_in("Boto", party: "Silvá"),
    row_in("Boto", bookings: "B2 + B1"),
    Row { ..before, nights: span(0, 3) },
    Row { ..before, nights: span(1, 4) },
    Row { ..before, guests: people(1) },
    Row { ..before, guests: people(2, 1) },
  )
  expect between([before], [after]) == Edits { removed: [before], added: [after] }
}

test "removals and additions are in the order of their files" {
  expect between(
    ["Z", "K", "A"].map(name => row_in(name)),
    ["Y", "K", "B"].map(name => row_in(name)),
  ) == Edits { removed: [row_in("Z"), row_in("A")], added: [row_in("Y"), row_in("B")] }
}
