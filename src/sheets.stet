// Loads a lodge from its files, and says what is wrong with any row that makes no sense.
import csv
import time { Date }
import ./beds { Guests }
import ./csv_table { BadRow, Sheet, Table }
import ./lodge { Booking, Cabin, Category, Closure, Labels, Lodge, PreviousRow, Promise }
import ./names { Names }
import ./nights { Nights }
import ./references { CellReader }

pub data Sheets {
  cabins: Sheet,
  reservations: Sheet,
  closures: Sheet?,
  promises: Sheet?,
  previous: Sheet? = none,
}

data CabinRow { cabin: Text, category: Text, rank: Int, beds: Text }
CabinRow is csv.Csv

data ReservationRow {
  booking: Text,
  party: Text,
  category: Text,
  arrive: Date,
  depart: Date,
  adults: u16,
  children: u16,
  contact: Text,
}

ReservationRow is csv.Csv

data ClosureRow { cabin: Text, first_night: Date, last_night: Date }
ClosureRow is csv.Csv

data PromiseRow { booking: Text, cabin: Text }
PromiseRow is csv.Csv

data ImportRow {
  cabin: Text,
  party: Text,
  arrive: Date,
  depart: Date,
  adults: u16,
  children: u16,
  bookings: Text,
  stay: Text = "",
}

ImportRow is csv.Csv

type Loader {
  lodge: Lodge = Lodge {},
  categories: Names = Names("category"),
  cabins: Names = Names("cabin"),
  parties: Names = Names("party"),
  bookings: Names = Names("booking"),
}

// Stops at the first sheet with a bad row, since later ones may refer to that row.
pub fn load(sheets: Sheets) -> Lodge {
  var loader = Loader {}
  each_row<CabinRow>(sheets.cabins, row => loader.add_cabin(row))
  each_row<ReservationRow>(sheets.reservations, row => loader.add_booking(row))
  if sheets.closures is some(sheet) { each_row<ClosureRow>(sheet, row => loader.add_closure(row)) }
  if sheets.promises is some(sheet) { each_row<PromiseRow>(sheet, row => loader.add_promise(row)) }
  if sheets.previous is some(sheet) { loader.add_previous(sheet) }
  take loader.lodge
}

// Reads a sheet that has to have all of its columns.
fn each_row<Row: csv.Csv + Owned>(sheet: Sheet, add: fn(Row) fails BadRow) {
  columns = csv.column_names<Row>()
  rows = Table(sheet, columns)
  rows.check_columns(columns)
  rows.each_row<Row>(add)
}

// An older import has no `stay` column, and nor may a row that staff have added.
fn import_table(sheet: Sheet) -> Table {
  columns = csv.column_names<ImportRow>()
  var rows = Table(sheet, columns)
  rows.check_columns(columns.filter(column => column != "stay"), " on line {rows.header_line}")
  rows.allow_rows_without("stay")
  rows
}

fn Loader.add_cabin(edit self, row: CabinRow) {
  layout = beds.parse_layout(row.beds) catch e { fail BadRow { message: e.message() } }
  category = @category_for(row)
  _ = @cabins.add(row.cabin)
  @lodge.cabins.push(Cabin { name: row.cabin, category, beds: layout })
}

// A category is declared by its first cabin, and the others have to agree on its rank.
fn Loader.category_for(edit self, row: CabinRow) -> Size {
  if @categories.find(row.category) is some(known) {
    rank = @lodge.categories[known].rank
    if rank != row.rank {
      fail BadRow { message: "category \"{row.category}\" has rank {rank} on an earlier line" }
    }

    return known
  }

  category = @categories.add(row.category)
  @lodge.categories.push(Category { name: row.category, rank: row.rank })
  category
}

fn Loader.add_booking(edit self, row: ReservationRow) {
  category = @categories.known(row.category)
  nights = nights_between(row.arrive, row.depart)
  guests = Guests { adults: row.adults, children: row.children }
  if guests.total() == 0 { fail BadRow { message: "the booking has no guests" } }
  party = @party_for(row.party)
  _ = @bookings.add(row.booking)
  @lodge.bookings.push(Booking {
    reference: row.booking,
    party,
    category,
    nights,
    guests,
    contact: row.contact,
  })
}

fn Loader.party_for(edit self, name: Str) -> Size {
  if @parties.find(name) is some(known) { return known }
  party = @parties.add(name)
  @lodge.parties.push(name)
  party
}

fn Loader.add_closure(edit self, row: ClosureRow) {
  nights = Nights.through(row.first_night, row.last_night)
    else fail BadRow { message: "last_night is before first_night" }
  @lodge.closures.push(Closure { cabin: @cabins.known(row.cabin), nights })
}

fn Loader.add_promise(edit self, row: PromiseRow) {
  promise = Promise { booking: @bookings.known(row.booking), cabin: @cabins.known(row.cabin) }
  @lodge.promises.push_unique(promise)
}

fn Loader.add_previous(edit self, sheet: Sheet) {
  cells = CellReader(@bookings, @lodge.bookings)
  var rows = List<PreviousRow>(), taken = Map<Text, List<Nights>>(), stay_cells = Set<Text>()
  import_table(sheet).each_row<ImportRow>(row => {
    dates = nights_between(row.arrive, row.depart)
    edit earlier = taken.get_or_insert(@cabins.key_of(row.cabin), [])
    if earlier.first_where(other => other.overlaps(dates)) is some(other) {
      night = nights.date_of(max(other.first, dates.first))
      fail BadRow { message: "an earlier row has cabin \"{row.cabin}\" on {night}" }
    }

    earlier.push(dates)
    rows.push(PreviousRow {
      cabin: @cabins.find(row.cabin),
      party: @parties.find(row.party),
      nights: dates,
      guests: Guests { adults: row.adults, children: row.children },
      bookings: cells.bookings_in(row.bookings),
      labels: Labels { cabin: row.cabin, party: row.party, bookings: row.bookings },
    })

    stay_cells.add(row.stay)
  })

  strands = Set.of(stay_cells.keys().flat_map(cell => cells.strands_in(cell)))
  @lodge.previous = rows
  @lodge.previous_strands = strands.keys().filter(bookings => bookings.size > 1)
}

fn nights_between(arrive: Date, depart: Date) -> Nights {
  Nights.between(arrive, depart) else fail BadRow { message: "depart must be after arrive" }
}
