// Makes CSV that people have typed or exported fit for a strict reader. No repair takes a row off
// its line, so messages can still name it.
import csv
import unicode

// The positions of a quote, and of the row that it is in.
pub data Ditto { at: Size, row_start: Size }

// Finds a quote that stands alone, and opens a cell of several lines. That is valid CSV, but it is
// nearly sure to be a ditto mark, and the cell would swallow every line up to the next one.
pub fn first_ditto(text: Str, separator: csv.Separator) -> Ditto? {
  var at = 0, row_start = 0
  while at < text.size {
    if text[at] == '\n' { row_start = at + 1 }
    if text[at] == '"' and (at == row_start or text[at - 1] == separator) {
      end = try closing_quote(text, at)
      (first_line, rest) = text[at + 1..end].cut('\n')
      if rest is not none and unicode.trim(first_line.cut(separator).0).is_empty() {
        return Ditto { at, row_start }
      }

      at = end
    }

    at += 1
  }

  none
}

// Two quotes together stand for one, and don't close the cell.
fn closing_quote(text: Str, opening: Size) -> Size? {
  var at = opening + 1
  loop {
    at += try text[at..].find('"')
    if text.get(at + 1) != '"' { return at }
    at += 2
  }
}

fn column_name(heading: Str) -> Text { unicode.name_key(heading).replace(" ", "_") }

// The separator with which the header has most of these columns. A guess from the rows could be
// misled by the punctuation in a column of notes.
pub fn separator_of(text: Str, columns: [Text]) -> csv.Separator {
  separators: [csv.Separator; 4] = [',', ';', '\t', '|']
  separators.max_by(separator => {
    var header = csv.reader(text, separator)
    _ = header.next() catch csv.ParseError(_) { return 0 }
    header.row.count(heading => columns.has(column_name(heading)))
  }) else panic("there are separators")
}

// Spells these columns' headings as they are given, and blanks the others, since the reader refuses
// any other heading that is repeated.
pub fn with_plain_header(text: Str, separator: csv.Separator, columns: [Text]) -> Text {
  var header = csv.reader(text, separator), writer = csv.Writer.for_programs(separator)
  if not header.next() { return text }
  for heading in header.row {
    name = column_name(heading)
    writer.write_cell(if columns.has(name) { name } else { "" })
  }

  last_line = header.line + header.row.sum(heading => heading.count("\n"))
  "\n".repeat(last_line - 1) + writer.take_text() + text.split('\n').list()[last_line..].join("\n")
}

// If this column is the last, gives a blank cell to each row that stops just short of it.
pub fn with_last_cells(text: Str, separator: csv.Separator, column: Str) -> Text {
  var reader = csv.reader(text, separator)
  if not reader.next() or reader.row[reader.row.size - 1] != column { return text }
  width = reader.row.size
  var lines = text.split('\n').map(line => Text(line))

  // The caller comes to a row that can't be read, and reports it after any bad ones above it.
  while (reader.next() catch csv.ParseError(_) { false }) {
    if reader.row.size != width - 1 { continue }
    edit last = lines[reader.line - 1 + reader.row.sum(cell => cell.count("\n"))]
    last = "{last.trim_suffix("\r")}{Char(separator)}"
  }

  lines.join("\n")
}
