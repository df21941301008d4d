// The file for the new booking system, with a row for each party's time in each cabin.
import csv
import unicode
import ./beds { Guests }
import ./lodge { Labels, Lodge, PreviousRow }
import ./nights { Nights }
import ./plan { Placement, Plan, bookings_of }
import ./rules

pub data Row { labels: Labels, nights: Nights, guests: Guests }

// Two rows are the same if they differ only in case.
pub fn Row.key(self) -> Row {
  Row {
    ..self,
    labels: Labels {
      cabin: unicode.name_key(@labels.cabin),
      party: unicode.name_key(@labels.party),
      bookings: unicode.name_key(@labels.bookings),
    },
  }
}

pub fn rows_of(lodge: Lodge, plan: Plan) -> List<Row> {
  had = (lodge.previous else []).group_by(row => (row.nights, row.bookings.sorted()))
  plan.placements.sorted_by(row => (row.nights.first, row.cabin)).map(row => Row {
    labels: Labels {
      cabin: lodge.cabins[row.cabin].name,
      party: lodge.parties[row.party],
      bookings: lodge.references(in_usual_order(row, had)),
    },
    nights: row.nights,
    guests: row.guests,
  })
}

// A row's bookings keep the order in which the previous import has them, so that it isn't typed in
// again for that alone.
fn in_usual_order(row: Placement, had: Map<(Nights, List<Size>), List<PreviousRow>>) -> List<Size> {
  bookings = bookings_of(row.parts)
  alike = had.get((row.nights, bookings.sorted())) else return bookings
  alike.max_by(other => other.cabin == row.cabin)?.bookings else bookings
}

pub fn render(lodge: Lodge, plan: Plan) -> Text {
  proved require rules.is_safe(lodge, plan)

  var writer = csv.Writer.for_programs(',')
  writer.write_row(["cabin", "party", "arrive", "depart", "adults", "children", "bookings"])
  for row in rows_of(lodge, plan) {
    writer.write_row([
      row.labels.cabin,
      row.labels.party,
      "{nights.date_of(row.nights.first)}",
      "{nights.date_of(row.nights.end)}",
      "{row.guests.adults}",
      "{row.guests.children}",
      row.labels.bookings,
    ])
  }

  writer.take_text()
}
