// Short ways to write a lodge in a test. Days are small numbers.
import random { Rng }
import ../beds { Guests }
import ../csv_table { Sheet }
import ../lodge { Booking, Cabin, Category, Closure, Lodge, PreviousRow }
import ../nights { Nights, date_of }
import ../owing { Owed }
import ../plan { Part, Placement }
import ../sheets { Sheets }
import ../stays { Group }

// The categories. Garden is the lowest, river and lake are equals, and suite is the highest.
pub const garden = 0
pub const river = 1
pub const lake = 2
pub const suite = 3

// The files' headers. An import from before there was a `stay` column has the short one.
pub const cabin_header = "cabin,category,rank,beds"
pub const reservation_header = "booking,party,category,arrive,depart,adults,children,contact"
pub const closure_header = "cabin,first_night,last_night"
pub const promise_header = "booking,cabin"
pub const short_import_header = "cabin,party,arrive,depart,adults,children,bookings"
pub const import_header = "{short_import_header},stay"

pub fn span(first: Int, end: Int) -> Nights { Nights { first, end } }

pub fn people(adults: Size, children: Size = 0) -> Guests { Guests { adults, children } }

// Each cabin is a category and a bed layout.
pub fn lodge_of(cabins: [(Size, Text)]) -> Lodge {
  var sample = Lodge {}
  for (name, rank) in [("garden", 1), ("river", 2), ("lake", 2), ("suite", 3)] {
    sample.categories.push(Category { name, rank })
  }

  for number, (category, layout) in cabins {
    layout_beds = beds.parse_layout(layout) catch e { panic("a sample's layout is wrong") }
    sample.cabins.push(Cabin { name: "C{number}", category, beds: layout_beds })
  }

  sample
}

pub fn book(edit sample: Lodge, party: Size, category: Size, dates: Nights, guests: Guests) {
  while sample.parties.size <= party { sample.parties.push("P{sample.parties.size}") }
  reference = "B{sample.bookings.size}"
  sample.bookings.push(Booking { reference, party, category, nights: dates, guests })
}

pub fn close(edit sample: Lodge, cabin: Size, first: Int, end: Int) {
  sample.closures.push(Closure { cabin, nights: span(first, end) })
}

// Adds a row to the previous import.
pub fn give(edit sample: Lodge, cabin: Size, bookings: [Size], dates: Nights, guests: Guests) {
  party = sample.bookings[bookings[0]].party
  labels = lodge.Labels {
    cabin: sample.cabins[cabin].name,
    party: sample.parties[party],
    bookings: sample.references(bookings),
  }

  row = PreviousRow { cabin, party, nights: dates, guests, bookings: copy bookings, labels }
  sample.previous = (sample.previous else []) + [row]
}

// The groups of one leg, each as a category and its guests.
pub fn groups_of(booked: [(Size, Guests)]) -> List<Group> {
  List.filled_by(booked.size, strand => {
    Group { strand, booking: strand, guests: booked[strand].1, category: booked[strand].0, end: 1 }
  })
}

pub fn part_of(booking: Size, dates: Nights, guests: Guests) -> Part {
  Part { booking, nights: dates, guests }
}

// A row of party 0's, for the nights of its first part.
pub fn row_of(cabin: Size, parts: [Part]) -> Placement {
  guests = people(parts.sum(part => part.guests.adults), parts.sum(part => part.guests.children))
  Placement { party: 0, cabin, nights: parts[0].nights, guests, parts: copy parts }
}

pub fn some_of(edit rng: Rng, guests: Guests) -> Guests {
  people(rng.below(guests.adults + 1), rng.below(guests.children + 1))
}

pub fn any_owed(edit rng: Rng, guests: Guests) -> Owed {
  standing = some_of(edit rng, guests)
  Owed { firm: some_of(edit rng, standing), standing }
}

// A category is only known by its cabins, so one with none gets a cabin that is closed throughout.
pub fn with_every_category(given: Lodge) -> Lodge {
  var sample = copy given
  for category in 0..sample.categories.size {
    if sample.cabins.any(cabin => cabin.category == category) { continue }
    close(edit sample, sample.cabins.size, 0, 99)
    sample.cabins.push(Cabin { ..sample.cabins[0], name: "Shut{category}", category })
  }

  sample
}

fn sheet_of(name: Str, header: Str, rows: [Text]) -> Sheet {
  Sheet { name, text: "{header}\n{rows.join("\n")}" }
}

// The files that describe a lodge.
pub fn sheets_of(given: Lodge) -> Sheets {
  sample = with_every_category(given)
  cabins = sheet_of("cabins.csv", cabin_header, sample.cabins.map(row => {
    (sold, layout) = (sample.categories[row.category], row.beds)
    child_beds = layout.places - layout.adult_places
    "{row.name},{sold.name},{sold.rank},{layout.adult_places} singles + {child_beds} child beds"
  }))

  reservations = sheet_of("reservations.csv", reservation_header, sample.bookings.map(row => {
    "{row.reference},{sample.parties[row.party]},{sample.categories[row.category].name},"
      + "{date_of(row.nights.first)},{date_of(row.nights.end)},"
      + "{row.guests.adults},{row.guests.children},{row.contact}"
  }))

  closures = sheet_of("closures.csv", closure_header, sample.closures.map(row => {
    "{sample.cabins[row.cabin].name},{date_of(row.nights.first)},{date_of(row.nights.end - 1)}"
  }))

  promises = sheet_of("promises.csv", promise_header, sample.promises.map(row => {
    "{sample.bookings[row.booking].reference},{sample.cabins[row.cabin].name}"
  }))

  Sheets { cabins, reservations, closures, promises }
}
