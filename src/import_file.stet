// The file for the new booking system, with a row for each party's time in each cabin.
import csv
import ./lodge { Lodge }
import ./nights
import ./plan { Plan, bookings_of }
import ./rules

pub fn render(lodge: Lodge, plan: Plan) -> Text {
  proved require rules.is_safe(lodge, plan)

  var writer = csv.Writer.for_programs(',')
  writer.write_row(["cabin", "party", "arrive", "depart", "adults", "children", "bookings"])
  for row in plan.placements.sorted_by(row => (row.nights.first, row.cabin)) {
    writer.write_row([
      lodge.cabins[row.cabin].name,
      lodge.parties[row.party],
      "{nights.date_of(row.nights.first)}",
      "{nights.date_of(row.nights.end)}",
      "{row.guests.adults}",
      "{row.guests.children}",
      lodge.references(bookings_of(row.parts)),
    ])
  }

  writer.take_text()
}
