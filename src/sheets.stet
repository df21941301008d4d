// Reads the lodge's CSV files. It goes on past a bad row, so that staff can mend them all at once.
import csv
import unicode
import ./beds
import ./lodge { Cabin, Category, Lodge }

// A file's contents, and its name for messages.
pub data Sheet { name: Text, text: Text }

pub data Sheets { cabins: Sheet }

// Each problem names its file and line.
pub data BadSheets { problems: List<Text> }

type BadRow { message: Text }

data CabinRow { cabin: Text, category: Text, rank: Int, beds: Text }
CabinRow is csv.Csv

// The positions of the names that have been read, by `unicode.name_key`.
type Names { kind: Text, positions: Map<Text, Size> = Map() }

fn Names.find(self, name: Str) -> Size? { try @positions.get(unicode.name_key(name)) }

fn Names.add(edit self, name: Str) -> Size {
  key = unicode.name_key(name)
  if key.is_empty() { fail BadRow { message: "the {@kind} is blank" } }
  if @positions.has(key) {
    fail BadRow { message: "{@kind} \"{name}\" is listed twice" }
  }

  position = @positions.size
  @positions[key] = position
  position
}

type Loader {
  lodge: Lodge = Lodge {},
  categories: Names = Names { kind: "category" },
  cabins: Names = Names { kind: "cabin" },
}

pub fn load(sheets: Sheets) -> Lodge {
  var loader = Loader {}
  each_row<CabinRow>(sheets.cabins, row => loader.add_cabin(row))
  take loader.lodge
}

// Fails if any row is bad. Later sheets then go unread, since they may refer to that row.
fn each_row<Row: csv.Csv + Owned>(sheet: Sheet, add: fn(Row) fails BadRow) {
  var problems = List<Text>()
  {
    var reader = csv.named_reader(sheet.text, csv.guess_separator(sheet.text))
    reader.rename_columns(name => unicode.name_key(name).replace(" ", "_"))
    for column in csv.column_names<Row>() {
      if not reader.names.has(column) { problems.push("{sheet.name}: no column \"{column}\"") }
    }

    if not problems.is_empty() { fail BadSheets { problems } }
    while reader.next() {
      if reader.row.all(cell => cell.is_blank()) { continue }
      add(reader.decode<Row>(csv.RecordOptions { trim_cells: true })) catch e {
        problems.push(match e {
          csv.RecordError(cell) => "{sheet.name}: line {cell.line}: {cell.column} {cell.message}"
          BadRow(row) => "{sheet.name}: line {reader.line}: {row.message}"
        })
      }
    }
  } catch csv.ParseError(e) {
    problems.push("{sheet.name}: line {e.line}: {e.kind.message()}")
  }

  if not problems.is_empty() { fail BadSheets { problems } }
}

fn Loader.add_cabin(edit self, row: CabinRow) {
  layout = beds.parse_layout(row.beds) catch e { fail BadRow { message: e.message() } }
  category = @category_for(row)
  _ = @cabins.add(row.cabin)
  @lodge.cabins.push(Cabin { name: row.cabin, category, beds: layout })
}

// A category is declared by its first cabin, and the others have to agree on its rank.
fn Loader.category_for(edit self, row: CabinRow) -> Size {
  if @categories.find(row.category) is some(known) {
    rank = @lodge.categories[known].rank
    if rank != row.rank {
      fail BadRow { message: "category \"{row.category}\" has rank {rank} on an earlier line" }
    }

    return known
  }

  category = @categories.add(row.category)
  @lodge.categories.push(Category { name: row.category, rank: row.rank })
  category
}
