// Reads one CSV file as rows, whatever they are about. It goes on past a bad row, so that staff can
// mend them all at once.
import csv
import ./csv_repair

// A file's contents, and its name for messages.
pub data Sheet { name: Text, text: Text }

// Each problem names its file and line.
pub data BadSheets { problems: List<Text> }

pub data BadRow { message: Text }

// A sheet whose header has been read.
pub type Table {
  name: Text,
  text: Text,  // as repaired, and only as far as any row with a ditto mark
  separator: csv.Separator,
  headings: List<Text>,
  pub readonly header_line: Int,
  ditto: Text?,  // the problem to report after the rows
}

// Headings other than `columns` are ignored.
pub fn Table.new(sheet: Sheet, columns: [Text]) -> Table {
  (name, separator) = (sheet.name, csv_repair.separator_of(sheet.text, columns))
  var typed = sheet.text.trim_prefix("\u{feff}"), ditto: Text? = none

  // There's no telling where the rows are after a ditto mark, so only those before it are read.
  if csv_repair.first_ditto(typed, separator) is some(mark) {
    line = typed[..mark.at].count("\n") + 1
    problem = on_line(name, line, "a quote stands alone; ditto marks can't be read")
    typed = typed[..mark.row_start]
    if typed.is_blank() { fail BadSheets { problems: [problem] } }
    ditto = problem
  }

  {
    text = csv_repair.with_plain_header(typed, separator, columns)
    header = csv.named_reader(text, separator)
    Table { name, text, separator, headings: header.names, header_line: max(header.line, 1), ditto }
  } catch csv.ParseError(e) {
    fail BadSheets { problems: [on_line(name, e.line, e.kind.message().text())] }
  }
}

// Fails if any of the columns is missing. `remark` ends each message.
pub fn Table.check_columns(self, columns: [Text], remark: Str = "") {
  missing = columns.filter(column => not @headings.has(column))
  if missing.is_empty() { return }
  fail BadSheets { problems: missing.map(column => "{@name}: no column \"{column}\"{remark}") }
}

// If this column is the last, lets rows stop just short of it.
pub fn Table.allow_rows_without(edit self, column: Str) {
  @text = csv_repair.with_last_cells(@text, @separator, column) catch _ {
    panic("the header has been read")
  }
}

// Hands each row that isn't blank to `add`, and then fails if any was bad. A field whose column is
// missing gets its default, so check the columns first.
pub fn Table.each_row<Row: csv.Csv + Owned>(self, add: fn(Row) fails BadRow) {
  columns = csv.column_names<Row>()
  options = csv.RecordOptions { trim_cells: true, allow_missing: columns.map(name => name[..]) }
  var problems = List<Text>()
  {
    var reader = csv.named_reader(@text, @separator)
    while reader.next() {
      if reader.row.all(cell => cell.is_blank()) { continue }
      add(reader.decode<Row>(options)) catch e {
        problems.push(match e {
          csv.RecordError(cell) => on_line(@name, cell.line, "{cell.column} {cell.message}")
          BadRow(row) => on_line(@name, reader.line, row.message)
        })
      }
    }

    if @ditto is some(problem) { problems.push(problem) }
  } catch csv.ParseError(e) {
    problems.push(on_line(@name, e.line, e.kind.message().text()))
  }

  if not problems.is_empty() { fail BadSheets { problems } }
}

fn on_line(name: Str, line: Int, message: Str) -> Text { "{name}: line {line}: {message}" }
