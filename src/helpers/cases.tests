// Runs a case that is written out as the files' rows, as far as the whole call list.
import ../csv_table { Sheet }
import ../import_file
import ../planner
import ../report
import ../sheets { Sheets }
import ./samples

// Each file, without its header.
pub data Rows {
  cabins: Text,
  reservations: Text,
  closures: Text = "",
  promises: Text = "",
  previous: Text? = none,
  previous_header: Text = samples.short_import_header,
}

fn sheet(header: Str, rows: Str) -> Sheet { Sheet { name: "sheet", text: "{header}\n{rows}" } }

fn files_of(rows: Rows) -> Sheets {
  Sheets {
    cabins: sheet(samples.cabin_header, rows.cabins),
    reservations: sheet(samples.reservation_header, rows.reservations),
    closures: sheet(samples.closure_header, rows.closures),
    promises: sheet(samples.promise_header, rows.promises),
    previous: rows.previous.map(text => sheet(rows.previous_header, text)),
  }
}

pub fn call_list(rows: Rows) -> Text {
  lodge = sheets.load(files_of(rows))
  report.render(lodge, planner.make_plan(lodge))
}

// What follows the totals, if nobody needs a call.
pub fn changes_with_no_call(rows: Rows) -> Text {
  printed = call_list(rows)
  printed.cut_text("Nobody needs a call.\n\n").1 else printed
}

// The run prints these calls and changes. A run on its import has the same calls, and no change.
pub fn check_twice(rows: Rows, calls: Str, changes: Str) {
  expect call_list(rows) == "{calls}\n{changes}"

  var files = files_of(rows)
  first = sheets.load(files)
  files.previous = Sheet {
    name: "import",
    text: import_file.render(first, planner.make_plan(first)),
  }

  again = sheets.load(files)
  expect report.render(again, planner.make_plan(again))
    == "{calls}\nNothing has changed since the previous import.\n"
}

pub const two_doubles = "Boto,double,1,1 double\nArara,double,1,1 double"

pub const two_triples =
  "Boto,double,1,1 double + 1 child bed\nArara,double,1,1 double + 1 child bed"

pub const ana_and_child = """
  B1,Silva,double,2027-03-03,2027-03-05,2,0,ana@example.org
  B2,Silva,double,2027-03-03,2027-03-05,0,1,ana@example.org

  """
