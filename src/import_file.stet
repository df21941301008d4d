// The file for the new booking system, with a row for each party's time in each cabin.
import csv
import unicode
import ./beds { Guests }
import ./lodge { Labels, Lodge, PreviousRow }
import ./nights { Nights }
import ./plan { Placement, Plan, bookings_of }
import ./rules

pub data Row { labels: Labels, nights: Nights, guests: Guests }

// Two rows are the same if they differ only in case.
pub fn Row.key(self) -> Row {
  Row {
    ..self,
    labels: Labels {
      cabin: unicode.name_key(@labels.cabin),
      party: unicode.name_key(@labels.party),
      bookings: unicode.name_key(@labels.bookings),
    },
  }
}

fn in_file_order(plan: Plan) -> List<Placement> {
  plan.placements.sorted_by(row => (row.nights.first, row.cabin))
}

pub fn rows_of(lodge: Lodge, plan: Plan) -> List<Row> {
  had = (lodge.previous else []).group_by(row => (row.nights, row.bookings.sorted()))
  in_file_order(plan).map(row => Row {
    labels: Labels {
      cabin: lodge.cabins[row.cabin].name,
      party: lodge.parties[row.party],
      bookings: lodge.references(in_usual_order(row, had)),
    },
    nights: row.nights,
    guests: row.guests,
  })
}

// A row's bookings keep the order in which the previous import has them, so that it isn't typed in
// again for that alone.
fn in_usual_order(row: Placement, had: Map<(Nights, List<Size>), List<PreviousRow>>) -> List<Size> {
  bookings = bookings_of(row.parts)
  alike = had.get((row.nights, bookings.sorted())) else return bookings
  alike.max_by(other => other.cabin == row.cabin)?.bookings else bookings
}

// Each row's `stay` cell, which tells the next run who stays on. It has the bookings of its guests'
// strands. A strand that has no row of its own goes in its party's first, or else the next run
// might join some of it to another room.
fn stay_cells(lodge: Lodge, plan: Plan) -> List<Text> {
  var strand_of = Map<Size, Size>()
  for at, strand in plan.joined {
    for booking in strand { strand_of[booking] = at }
  }

  rows = in_file_order(plan)
  var cells = rows.map(row => Set.of(row.parts.filter_map(part => strand_of.get(part.booking))))
  housed = Set.of(cells.flat_map(strands => strands.keys()))
  for at, strand in plan.joined {
    if housed.has(at) { continue }
    first = rows.find_where(row => row.party == lodge.bookings[strand[0]].party) else continue
    cells[first].add(at)
  }

  cells.map(strands => strands.keys().map(at => lodge.references(plan.joined[at])).join("; "))
}

pub fn render(lodge: Lodge, plan: Plan) -> Text {
  proved require rules.is_safe(lodge, plan)

  var writer = csv.Writer.for_programs(',')
  writer.write_row(["cabin", "party", "arrive", "depart", "adults", "children", "bookings", "stay"])
  cells = stay_cells(lodge, plan)
  for at, row in rows_of(lodge, plan) {
    writer.write_row([
      row.labels.cabin,
      row.labels.party,
      "{nights.date_of(row.nights.first)}",
      "{nights.date_of(row.nights.end)}",
      "{row.guests.adults}",
      "{row.guests.children}",
      row.labels.bookings,
      cells[at],
    ])
  }

  writer.take_text()
}
