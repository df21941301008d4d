import ./beds { Beds }
import ./helpers/samples

const cabin_header = "{samples.cabin_header}\n"
const reservation_header = "{samples.reservation_header}\n"
const one_booking = "B1,Silva,river,2027-03-01,2027-03-04,2,1,+55 92 5550\n"

fn load_cabins(text: Str) -> Lodge {
  reservations = Sheet { name: "reservations", text: reservation_header }
  load(Sheets {
    cabins: Sheet { name: "cabins", text },
    reservations,
    closures: none,
    promises: none,
  })
}

fn load_rows(reservations: Str, closures: Str = "", promises: Str = "") -> Lodge {
  load(Sheets {
    cabins: Sheet { name: "cabins", text: cabin_header + "Boto,river,2,double\nTatu,river,2,king" },
    reservations: Sheet { name: "reservations", text: reservation_header + reservations },
    closures: Sheet { name: "closures", text: "cabin,First Night,Last Night\n{closures}" },
    promises: Sheet { name: "promises", text: "booking,cabin\n{promises}" },
  })
}

fn row_problems(reservations: Str, closures: Str = "", promises: Str = "") -> List<Text> {
  _ = load_rows(reservations, closures, promises) catch e { return e.problems }
  []
}

fn cabin_problems(text: Str) -> List<Text> {
  _ = load_cabins(text) catch e { return e.problems }
  []
}

test "cabins share a category however its name is typed" {
  lodge =
    load_cabins(cabin_header + "Boto,River Double,2,double\nTatu, river double ,2,2 singles\n")
  beds = Beds { adult_places: 2, places: 2 }
  expect lodge.categories == [Category { name: "River Double", rank: 2 }]
  expect lodge.cabins
    == [Cabin { name: "Boto", category: 0, beds }, Cabin { name: "Tatu", category: 0, beds }]
}

test "a spreadsheet's export is read as it comes" {
  lodge = load_cabins("\u{feff}Beds;Notes;Cabin;Rank;Category\r\nking;new;Onça;3;suite\r\n;;;;\r\n")
  expect lodge.cabins.map(cabin => cabin.name) == ["Onça"]
}

test "two other columns may have the same heading" {
  lodge = load_cabins("cabin,Notes,category,rank,beds,notes\nBoto,new roof,river,2,double,\n")
  expect lodge.cabins.map(cabin => cabin.name) == ["Boto"]
}

test "commas in other columns don't hide that a file uses semicolons" {
  lodge = load_cabins(";;;cabin;category;rank;beds\n,;\",\n\";\"a\n\";Boto;river;2;double, single")
  expect lodge.cabins.map(cabin => cabin.name) == ["Boto"]
}

// A column that isn't read. `heading` picks one from a short list, so that some are repeated.
data OtherColumn { position: u8, heading: u8, cell: Text }

const ditto_problem = "a quote stands alone; ditto marks can't be read"

fn starts_like_a_ditto(cell: Str, separator: csv.Separator) -> Bool {
  next = cell.chars.first_where(char => char == '\n' or not char.is_space())
  cell.contains("\n") and (next == '\n' or next == Char(separator))
}

test "other columns change nothing, whatever is in them but a ditto mark" (
  others: List<OtherColumn>,
  any_heading: Text,
) {
  headings: List<Text> = ["", "Notes", "notes ", "Last\npainted", "a, b, c; d; e", "#{any_heading}"]
  var header: List<Text> = ["Cabin", "category", "rank", "beds"]
  var row: List<Text> = ["Boto", "river", "2", "double, single"]
  for other in others {
    at = other.position % (header.size + 1)
    header.insert(at, headings[other.heading % headings.size])
    row.insert(at, other.cell)
  }

  separator: csv.Separator = each(',', ';')
  var writer = csv.Writer.for_programs(separator)
  writer.write_row(header)
  writer.write_row(row)
  text = writer.take_text()
  if (header + row).any(cell => starts_like_a_ditto(cell, separator)) {
    expect cabin_problems(text) is [problem] and problem.ends_with(ditto_problem)
    return
  }

  expect load_cabins(text) == load_cabins(cabin_header + "Boto,river,2,3 singles")

  writer.write_row(row)
  expect cabin_problems(text + writer.take_text())
    == ["cabins: line {text.count("\n") + 1}: cabin \"Boto\" is listed twice"]
}

test "a column that is read can't be given twice" {
  expect cabin_problems("cabin,category,rank,beds,Beds\nBoto,river,2,double,single")
    == ["cabins: line 1: two columns have the same name"]
}

test "every bad cabin is reported with its line" {
  rows = """
    Boto,river,2,double
    BOTO,river,2,double
    Tatu,river,1,double
    ,river,2,double
    Anta,river,2,hammock
    Paca,river,high,double
    """
  expect cabin_problems(cabin_header + rows) == [
    `cabins: line 3: cabin "BOTO" is listed twice`,
    `cabins: line 4: category "river" has rank 2 on an earlier line`,
    `cabins: line 5: the cabin is blank`,
    `cabins: line 6: "hammock" isn't a number and a kind of bed (single, double, queen, king, bunk, child)`,
    `cabins: line 7: rank must be a whole number`,
  ]
}

test "a missing column is reported once, and so is broken CSV" {
  expect cabin_problems("cabin,category,beds\nA,b,double\nC,d,double\n")
    == [`cabins: no column "rank"`]
  expect cabin_problems("").size == 4
  expect cabin_problems(cabin_header + "\"Boto,river,2,double\n")
    == [`cabins: line 2: a quote isn't closed`]
}

test "bookings, closures and promises are read" {
  lodge = load_rows(
    one_booking + "B2,SILVA,river,2027-03-04,2027-03-05,0,2,",
    closures: "tatu,2027-03-02,2027-03-02",
    promises: "b2,Tatu\nB2,Tatu",
  )
  expect lodge.parties == ["Silva"]
  expect lodge.bookings[0] == Booking {
    reference: "B1",
    party: 0,
    category: 0,
    nights: Nights { first: 20_878, end: 20_881 },
    guests: Guests { adults: 2, children: 1 },
    contact: "+55 92 5550",
  }

  expect lodge.bookings[1].party == 0
  expect lodge.closures == [Closure { cabin: 1, nights: Nights { first: 20_879, end: 20_880 } }]
  expect lodge.promises == [Promise { booking: 1, cabin: 1 }]
}

test "a cabin can be closed until the end of the calendar" {
  expect load_rows("", closures: "Boto,0000-01-01,9999-12-31").closures[0].nights.count()
    == 3_652_425
}

test "every bad reservation is reported with its line" {
  rows = """
    b1,Lima,river,2027-03-01,2027-03-02,1,0,
    B3,,river,2027-03-01,2027-03-02,1,0,
    B4,Lima,treetop,2027-03-01,2027-03-02,1,0,
    B5,Lima,river,2027-03-02,2027-03-02,1,0,
    B6,Lima,river,2027-03-01,2027-03-02,0,0,
    B7,Lima,river,01/03/2027,2027-03-02,1,0,
    B8,Lima,river,2027-03-01,2027-03-02,-1,2,
    B9,Lima,river,2027-03-01,2027-03-02,2,,
    """
  expect row_problems(one_booking + rows) == [
    `reservations: line 3: booking "b1" is listed twice`,
    `reservations: line 4: the party is blank`,
    `reservations: line 5: there is no category "treetop"`,
    `reservations: line 6: depart must be after arrive`,
    `reservations: line 7: the booking has no guests`,
    `reservations: line 8: arrive must be a date, such as 2026-01-02`,
    `reservations: line 9: adults must be from 0 to 65535`,
    `reservations: line 10: children is empty, but must be a whole number`,
  ]
}

test "closures and promises have to name what exists" {
  expect row_problems("", closures: "Anta,2027-03-01,2027-03-01\nBoto,2027-03-02,2027-03-01") == [
    `closures: line 2: there is no cabin "Anta"`,
    `closures: line 3: last_night is before first_night`,
  ]
  expect row_problems(one_booking, promises: "B2,Boto\nB1,Anta")
    == [`promises: line 2: there is no booking "B2"`, `promises: line 3: there is no cabin "Anta"`]
}

const import_header = "{samples.short_import_header}\n"

// The lodge has Boto, and Silva's bookings B1, B2, B1+1 and B2;1.
fn load_with_previous(text: Str) -> Lodge {
  bookings = ["B1", "B2", "B1+1", "B2;1"].map(name => one_booking.replace("B1", name)).join("")
  load(Sheets {
    cabins: Sheet { name: "cabins", text: cabin_header + "Boto,river,2,double" },
    reservations: Sheet { name: "reservations", text: reservation_header + bookings },
    closures: none,
    promises: none,
    previous: Sheet { name: "previous", text },
  })
}

fn load_previous(text: Str) -> List<PreviousRow> {
  load_with_previous(text).previous else panic("it was given")
}

fn previous_problems(text: Str) -> List<Text> {
  _ = load_previous(text) catch e { return e.problems }
  []
}

test "a previous import may name what is no longer listed" {
  rows = """
    BOTO,silva,2027-03-01,2027-03-04,2,1,b1
    Anta,Lima,2027-03-01,2027-03-04,2,1,B9
    """
  (dates, guests) = (Nights { first: 20_878, end: 20_881 }, Guests { adults: 2, children: 1 })
  expect load_previous(import_header + rows) == [
    PreviousRow {
      cabin: 0,
      party: 0,
      nights: dates,
      guests,
      bookings: [0],
      labels: Labels { cabin: "BOTO", party: "silva", bookings: "b1" },
    },
    PreviousRow {
      cabin: none,
      party: none,
      nights: dates,
      guests,
      bookings: [],
      labels: Labels { cabin: "Anta", party: "Lima", bookings: "B9" },
    },
  ]
}

fn bookings_named(cell: Str) -> List<Size> {
  load_previous("{import_header}Boto,Silva,2027-03-01,2027-03-04,2,0,{cell}")[0].bookings
}

test bookings_named {
  "B1 + B2"      => [0, 1]
  "b2+b1"        => [1, 0]
  "B9 + B2 + B2" => [1]
  "B1+1 + B1"    => [2, 0]
  "B1; B2"       => []
  ""             => []
}

const stay_header = "{samples.import_header}\r\n"

fn strands_named(cell: Str) -> List<List<Size>> {
  load_with_previous("{stay_header}Boto,Silva,2027-03-01,2027-03-04,2,0,B1,{cell}").previous_strands
}

test strands_named {
  "B1 + B2"                => [[0, 1]]
  "b1+b2;B1+1 + B2;1"      => [[0, 1], [2, 3]]
  "B2;1 + B1; B2 + B9; B1" => [[3, 0]]
  "ask João; + ;"          => []
  ""                       => []
}

test "a row that staff add may stop short of the stay column, but of no other" {
  rows = "Boto,\"Silva,\nAna\",2027-03-01,2027-03-04,2,0,\"B2\"\r\n\r\n"
    + "Anta,Silva,2027-03-01,2027-03-04,2,0,B1,B1 + B2\r\n"
    + "Paca,Silva,2027-03-01,2027-03-04,2,0,B1+1"
  expect load_previous(stay_header + rows).map(row => row.bookings) == [[1], [0], [2]]

  problems = previous_problems("{stay_header}{rows}\nTatu,Silva,2027-03-01,2027-03-04,2,0")
  expect problems is [problem] and problem.starts_with("previous: line 7: ")
}

test "every bad row of a previous import is reported with its line" {
  rows = """
    Anta,Silva,2027-03-01,2027-03-04,2,0,B1
    Anta,Silva,2027-03-04,2027-03-05,2,0,B1
    anta,Lima,2027-02-27,2027-03-02,2,0,B9
    Boto,Lima,2027-03-02,2027-03-02,2,0,B9
    Boto,Lima,2027-02-30,2027-03-02,2,0,B9
    Boto,Lima,2027-03-01,2027-03-02,-2,0,B9
    """
  expect previous_problems(import_header + rows) == [
    `previous: line 4: an earlier row has cabin "anta" on 2027-03-01`,
    `previous: line 5: depart must be after arrive`,
    `previous: line 6: arrive must be a date, such as 2026-01-02`,
    `previous: line 7: adults must be from 0 to 65535`,
  ]
  expect previous_problems("cabin,party,arrive,depart,adults,children\n")
    == [`previous: no column "bookings" on line 1`]
}

test "a previous row with a blank cabin is refused" {
  expect previous_problems(import_header + ",Silva,2027-03-01,2027-03-04,2,0,B1")
    == ["previous: line 2: the cabin is blank"]
}

// The five files, each of which ends with a line that only has `cabin` to be wrong.
fn files_naming(cabin: Str) -> List<Text> {
  [
    "{cabin_header}Boto,river,2,double\n{cabin},river,2,king\n",
    reservation_header + one_booking,
    "cabin,first_night,last_night\nBoto,2027-04-01,2027-04-01\n{cabin},2027-04-01,2027-04-01\n",
    "booking,cabin\nB1,Boto\nB1,{cabin}\n",
    "{import_header}Boto,Silva,2027-03-01,2027-03-02,2,1,B1\n"
      + "{cabin},Silva,2027-03-02,2027-03-04,2,1,B1\n",
  ]
}

// Each file is named by its position.
fn load_files(texts: [Text]) -> Lodge {
  files = List.filled_by(texts.size, at => Sheet { name: "{at}", text: texts[at] })
  load(Sheets {
    cabins: files[0],
    reservations: files[1],
    closures: files[2],
    promises: files[3],
    previous: files[4],
  })
}

fn file_problems(texts: [Text]) -> List<Text> {
  _ = load_files(texts) catch e { return e.problems }
  []
}

test "no file has a row with no cabin, however the blank is typed" {
  var files = files_naming("Tatu")
  expect file_problems(files) == []

  at = each(0, 2, 3, 4)
  files[at] = files_naming(each("", "  ", "\t", "\u{a0}", `""`, `" "`))[at]
  expect file_problems(files) is [problem] and problem.starts_with("{at}: line 3: ")
}

// The cells of the five files, each with a column of notes and four rows.
fn annotated_files() -> List<List<List<Text>>> {
  patterns = [
    (cabin_header, "C#,river,2,double"),
    (reservation_header, "B#,Silva,river,2027-03-01,2027-03-04,2,1,ana"),
    ("cabin,first_night,last_night", "C#,2027-04-01,2027-04-01"),
    ("booking,cabin", "B#,C#"),
    (import_header, "C#,Silva,2027-03-01,2027-03-04,2,1,B#"),
  ]
  patterns.map(((header, row)) => {
    lines = ["{header.trim()},notes"] + List.filled_by(4, at => "{row.replace("#", "{at}")},none")
    lines.map(line => line.split(',').map(cell => "{cell}"))
  })
}

data Mark { row: u8, column: u8, is_padded: Bool }

test "ditto marks are refused at the first of them, in whichever cells and file they are" (
  first: Mark,
  others: List<Mark>,
) {
  var files = annotated_files()
  (at, separator, line_end) = (each(0..5), each(",", ";", "\t"), each("\n", "\r\n"))
  marks = others + [first]
  for mark in marks {
    edit cells = files[at][1 + mark.row % 4]
    cells[mark.column % cells.size] = if mark.is_padded { `"  ` } else { `"` }
  }

  line = 2 + (marks.map(mark => mark.row % 4).min() else panic("there's a mark"))
  texts = files.map(rows => rows.map(cells => cells.join(separator) + line_end).join(""))
  expect file_problems(texts) is [problem] and problem.starts_with("{at}: line {line}: ")
}

fn problems_with_notes(heading: Str, rows: Str) -> List<Text> {
  cabin_problems("{heading},{cabin_header}{rows}")
    .map(problem => problem.trim_prefix("cabins: ").replace(ditto_problem, "ditto"))
}

test problems_with_notes {
  "notes", "\"new\nroof\",A,river,2,king"               => []
  "notes", "\"\"\"\nroof\",A,river,2,king"              => []
  "notes", "\", new\",A,river,2,king"                   => []
  "notes", "\";\nroof\",A,river,2,king"                 => []
  "notes", "\" \r\nroof\",A,river,2,king"               => ["line 2: ditto"]
  "notes", "\"new\nroof\",A,river,2,\"\n,B,river,2,\""  => ["line 3: ditto"]
  "notes", "\",A,river,2,king\n\"a, b\",B,river,2,king" => ["line 2: ditto"]
  "notes", "\",A,river,2,king\n"                        => ["line 2: a quote isn't closed"]
  "\u{feff}\"", "\",A,river,2,king"                     => ["line 1: ditto"]
}

test "bad rows before a ditto mark are still reported" {
  expect problems_with_notes("notes", ",,river,2,king\n\",A,river,2,king\n\",B,river,2,king")
    == ["line 2: the cabin is blank", "line 3: ditto"]
}
