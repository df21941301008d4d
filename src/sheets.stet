// Reads the lodge's CSV files. It goes on past a bad row, so that staff can mend them all at once.
import csv
import time { Date }
import unicode
import ./beds { Guests }
import ./lodge { Booking, Cabin, Category, Closure, Labels, Lodge, PreviousRow, Promise }
import ./nights { Nights }

// A file's contents, and its name for messages.
pub data Sheet { name: Text, text: Text }

pub data Sheets {
  cabins: Sheet,
  reservations: Sheet,
  closures: Sheet?,
  promises: Sheet?,
  previous: Sheet? = none,
}

// Each problem names its file and line.
pub data BadSheets { problems: List<Text> }

type BadRow { message: Text }

data CabinRow { cabin: Text, category: Text, rank: Int, beds: Text }
CabinRow is csv.Csv

data ReservationRow {
  booking: Text,
  party: Text,
  category: Text,
  arrive: Date,
  depart: Date,
  adults: u16,
  children: u16,
  contact: Text,
}

ReservationRow is csv.Csv

data ClosureRow { cabin: Text, first_night: Date, last_night: Date }
ClosureRow is csv.Csv

data PromiseRow { booking: Text, cabin: Text }
PromiseRow is csv.Csv

data ImportRow {
  cabin: Text,
  party: Text,
  arrive: Date,
  depart: Date,
  adults: u16,
  children: u16,
  bookings: Text,
  stay: Text = "",
}

ImportRow is csv.Csv

// The positions of the names that have been read, by `unicode.name_key`.
type Names { kind: Text, positions: Map<Text, Size> = Map() }

fn Names.find(self, name: Str) -> Size? { try @positions.get(unicode.name_key(name)) }

fn Names.known(self, name: Str) -> Size {
  @find(name) else fail BadRow { message: "there is no {@kind} \"{name}\"" }
}

fn Names.key_of(self, name: Str) -> Text {
  key = unicode.name_key(name)
  if key.is_empty() { fail BadRow { message: "the {@kind} is blank" } }
  key
}

fn Names.add(edit self, name: Str) -> Size {
  key = @key_of(name)
  if @positions.has(key) {
    fail BadRow { message: "{@kind} \"{name}\" is listed twice" }
  }

  position = @positions.size
  @positions[key] = position
  position
}

type Loader {
  lodge: Lodge = Lodge {},
  categories: Names = Names { kind: "category" },
  cabins: Names = Names { kind: "cabin" },
  parties: Names = Names { kind: "party" },
  bookings: Names = Names { kind: "booking" },
}

pub fn load(sheets: Sheets) -> Lodge {
  var loader = Loader {}
  each_row<CabinRow>(sheets.cabins, row => loader.add_cabin(row))
  each_row<ReservationRow>(sheets.reservations, row => loader.add_booking(row))
  if sheets.closures is some(sheet) { each_row<ClosureRow>(sheet, row => loader.add_closure(row)) }
  if sheets.promises is some(sheet) { each_row<PromiseRow>(sheet, row => loader.add_promise(row)) }
  if sheets.previous is some(sheet) { loader.add_previous(sheet) }
  take loader.lodge
}

// Fails if any row is bad. Later sheets then go unread, since they may refer to that row. The file
// may lack an `optional` column, and if that is its last, so may any row.
fn each_row<Row: csv.Csv + Owned>(
  sheet: Sheet,
  add: fn(Row) fails BadRow,
  names_header_line: Bool = false,
  optional: [Str] = [],
) {
  columns = csv.column_names<Row>()
  separator = separator_of(sheet.text, columns)
  var text = sheet.text.trim_prefix("\u{feff}"), problems = List<Text>(), dittos = List<Text>()

  // There's no telling where the rows are after a ditto mark, so only those before it are read.
  if first_ditto(text, separator) is some(ditto) {
    line = text[..ditto.at].count("\n") + 1
    dittos.push("{sheet.name}: line {line}: a quote stands alone; ditto marks can't be read")
    text = text[..ditto.row_start]
    if text.is_blank() { fail BadSheets { problems: dittos } }
  }

  {
    tidy = with_last_cells(with_plain_header(text, separator, columns), separator, optional)
    var reader = csv.named_reader(tidy, separator)
    place = if names_header_line { " on line {max(reader.line, 1)}" } else { "" }
    for column in columns {
      if not reader.names.has(column) and not optional.has(column) {
        problems.push("{sheet.name}: no column \"{column}\"{place}")
      }
    }

    if not problems.is_empty() { fail BadSheets { problems } }
    while reader.next() {
      if reader.row.all(cell => cell.is_blank()) { continue }
      add(reader.decode<Row>(csv.RecordOptions {
        trim_cells: true,
        allow_missing: optional,
      })) catch e {
        problems.push(match e {
          csv.RecordError(cell) => "{sheet.name}: line {cell.line}: {cell.column} {cell.message}"
          BadRow(row) => "{sheet.name}: line {reader.line}: {row.message}"
        })
      }
    }

    problems.append(dittos)
  } catch csv.ParseError(e) {
    problems.push("{sheet.name}: line {e.line}: {e.kind.message()}")
  }

  if not problems.is_empty() { fail BadSheets { problems } }
}

// The positions of a quote, and of the row that it is in.
data Ditto { at: Size, row_start: Size }

// Finds a quote that stands alone, and opens a cell of several lines. That is valid CSV, but it is
// nearly sure to be a ditto mark, and the cell would swallow every line up to the next one.
fn first_ditto(text: Str, separator: csv.Separator) -> Ditto? {
  var at = 0, row_start = 0
  while at < text.size {
    if text[at] == '\n' { row_start = at + 1 }
    if text[at] == '"' and (at == row_start or text[at - 1] == separator) {
      end = try closing_quote(text, at)
      (first_line, rest) = text[at + 1..end].cut('\n')
      if rest is not none and unicode.trim(first_line.cut(separator).0).is_empty() {
        return Ditto { at, row_start }
      }

      at = end
    }

    at += 1
  }

  none
}

// Two quotes together stand for one, and don't close the cell.
fn closing_quote(text: Str, opening: Size) -> Size? {
  var at = opening + 1
  loop {
    at += try text[at..].find('"')
    if text.get(at + 1) != '"' { return at }
    at += 2
  }
}

fn column_name(heading: Str) -> Text { unicode.name_key(heading).replace(" ", "_") }

// The one with which the header has most of these columns. A guess from the rows could be misled by
// the punctuation in a column of notes.
fn separator_of(text: Str, columns: [Text]) -> csv.Separator {
  separators: [csv.Separator; 4] = [',', ';', '\t', '|']
  separators.max_by(separator => {
    var header = csv.reader(text, separator)
    _ = header.next() catch csv.ParseError(_) { return 0 }
    header.row.count(heading => columns.has(column_name(heading)))
  }) else panic("there are separators")
}

// Spells these columns' headings as they are given, and blanks the others, since the reader refuses
// any other heading that is repeated. Every row stays on its line.
fn with_plain_header(text: Str, separator: csv.Separator, columns: [Text]) -> Text {
  var header = csv.reader(text, separator), writer = csv.Writer.for_programs(separator)
  if not header.next() { return text }
  for heading in header.row {
    name = column_name(heading)
    writer.write_cell(if columns.has(name) { name } else { "" })
  }

  last_line = header.line + header.row.sum(heading => heading.count("\n"))
  "\n".repeat(last_line - 1) + writer.take_text() + text.split('\n').list()[last_line..].join("\n")
}

// If the last column is optional, gives a blank cell to each row that stops just short of it.
fn with_last_cells(text: Str, separator: csv.Separator, optional: [Str]) -> Text {
  var reader = csv.reader(text, separator)
  if not reader.next() or not optional.has(reader.row[reader.row.size - 1]) { return text }
  width = reader.row.size
  var lines = text.split('\n').map(line => Text(line))

  // The caller comes to a row that can't be read, and reports it after any bad ones above it.
  while (reader.next() catch csv.ParseError(_) { false }) {
    if reader.row.size != width - 1 { continue }
    edit last = lines[reader.line - 1 + reader.row.sum(cell => cell.count("\n"))]
    last = "{last.trim_suffix("\r")}{Char(separator)}"
  }

  lines.join("\n")
}

fn Loader.add_cabin(edit self, row: CabinRow) {
  layout = beds.parse_layout(row.beds) catch e { fail BadRow { message: e.message() } }
  category = @category_for(row)
  _ = @cabins.add(row.cabin)
  @lodge.cabins.push(Cabin { name: row.cabin, category, beds: layout })
}

// A category is declared by its first cabin, and the others have to agree on its rank.
fn Loader.category_for(edit self, row: CabinRow) -> Size {
  if @categories.find(row.category) is some(known) {
    rank = @lodge.categories[known].rank
    if rank != row.rank {
      fail BadRow { message: "category \"{row.category}\" has rank {rank} on an earlier line" }
    }

    return known
  }

  category = @categories.add(row.category)
  @lodge.categories.push(Category { name: row.category, rank: row.rank })
  category
}

fn Loader.add_booking(edit self, row: ReservationRow) {
  category = @categories.known(row.category)
  nights = Nights.between(row.arrive, row.depart)
    else fail BadRow { message: "depart must be after arrive" }
  guests = Guests { adults: row.adults, children: row.children }
  if guests.total() == 0 { fail BadRow { message: "the booking has no guests" } }
  party = @party_for(row.party)
  _ = @bookings.add(row.booking)
  @lodge.bookings.push(Booking {
    reference: row.booking,
    party,
    category,
    nights,
    guests,
    contact: row.contact,
  })
}

fn Loader.party_for(edit self, name: Str) -> Size {
  if @parties.find(name) is some(known) { return known }
  party = @parties.add(name)
  @lodge.parties.push(name)
  party
}

fn Loader.add_closure(edit self, row: ClosureRow) {
  nights = Nights.through(row.first_night, row.last_night)
    else fail BadRow { message: "last_night is before first_night" }
  @lodge.closures.push(Closure { cabin: @cabins.known(row.cabin), nights })
}

fn Loader.add_promise(edit self, row: PromiseRow) {
  promise = Promise { booking: @bookings.known(row.booking), cabin: @cabins.known(row.cabin) }
  @lodge.promises.push_unique(promise)
}

fn Loader.add_previous(edit self, sheet: Sheet) {
  var rows = List<PreviousRow>(), taken = Map<Text, List<Nights>>(), stay_cells = Set<Text>()
  most_marks = @lodge.bookings
      .map(booking => booking.reference.bytes.count(byte => stay_marks.has(byte)))
      .max()
    else 0
  each_row<ImportRow>(
    sheet,
    row => {
      dates = Nights.between(row.arrive, row.depart)
        else fail BadRow { message: "depart must be after arrive" }
      edit earlier = taken.get_or_insert(@cabins.key_of(row.cabin), [])
      if earlier.first_where(other => other.overlaps(dates)) is some(other) {
        night = nights.date_of(max(other.first, dates.first))
        fail BadRow { message: "an earlier row has cabin \"{row.cabin}\" on {night}" }
      }

      earlier.push(dates)
      rows.push(PreviousRow {
        cabin: @cabins.find(row.cabin),
        party: @parties.find(row.party),
        nights: dates,
        guests: Guests { adults: row.adults, children: row.children },
        bookings: @lists_in(row.bookings, "+", most_marks)[0],
        labels: Labels { cabin: row.cabin, party: row.party, bookings: row.bookings },
      })

      stay_cells.add(row.stay)
    },
    names_header_line: true,
    optional: ["stay"],
  )

  stays = Set.of(stay_cells.keys().flat_map(cell => @lists_in(cell, stay_marks, most_marks)))
  @lodge.previous = rows
  @lodge.previous_stays = stays.keys().filter(bookings => bookings.size > 1)
}

const stay_marks = ascii_set("+;")

// Reads a cell such as "B2 + B3", or if semicolons are among the `marks`, "B2 + B3; B4 + B5". A
// reference may have marks of its own, so the longest is taken.
fn Loader.lists_in(self, cell: Str, marks: AsciiSet, most_marks: Size) -> List<List<Size>> {
  ends =
    List.filled_by(cell.size + 1, at => at).filter(at => at == cell.size or marks.has(cell[at]))
  var lists: List<List<Size>> = [[]]
  var start = 0, next = 0
  while next < ends.size {
    longest = ends[next..].first_items(most_marks + 1)
      .find_last_where(end => @bookings.find(cell[start..end]) is not none)
    next += longest else 0
    if @bookings.find(cell[start..ends[next]]) is some(booking) {
      lists[lists.size - 1].push_unique(booking)
    }

    if cell.get(ends[next]) == ';' { lists.push([]) }
    start = ends[next] + 1
    next += 1
  }

  lists
}
