// Runs a lodge, and has the judge and the desk check what comes out.
import ../beds { Guests }
import ../csv_table { Sheet }
import ../import_file
import ../lodge { Lodge }
import ../planner
import ../report
import ../sheets
import ./desk
import ./judge
import ./papers { Papers }
import ./samples

// Plans the lodge, and checks every rule on what comes out.
pub fn judged(sample: Lodge, max_effort: Int = Int.max_value()) -> Papers {
  made = planner.make_plan(sample, max_effort)
  judge.check_run(sample, import_file.render(sample, made), report.render(sample, made))
}

pub fn unplaced_on(run: Papers, night: Int) -> Int {
  run.refusals.filter(row => row.nights.has(night)).sum(row => row.guests.total())
}

// `lodge` is as the program read it, and `changes` is the end of what it printed.
pub data Run { lodge: Lodge, import_text: Text, papers: Papers, changes: Text }

// Runs the lodge from its files, and checks every rule that holds with or without a previous
// import.
pub fn run(sample: Lodge, previous: Text?, max_effort: Int) -> Run {
  var files = samples.sheets_of(sample)
  files.previous = previous.map(text => Sheet { name: "previous", text })
  loaded = sheets.load(files) catch e { panic("{e.problems.join("; ")}") }
  made = planner.make_plan(loaded, max_effort)
  (import_text, printed) = (import_file.render(loaded, made), report.render(loaded, made))
  (calls, changes) = if previous is none { (printed[..], "") } else { last_paragraph(printed) }
  if previous is some(text) { desk.check_changes(text, changes, import_text) }
  Run { lodge: loaded, import_text, papers: judge.check_run(loaded, import_text, calls), changes }
}

fn last_paragraph(text: Str) -> (Str, Str) {
  size = (text.split_text("\n\n").last() else panic("there's always one")).size
  (text[..text.size - size], text[text.size - size..])
}

pub fn check_own_import(first: Run, max_effort: Int) {
  again = run(first.lodge, first.import_text, max_effort)
  expect again.import_text == first.import_text
  expect again.papers.summary[1] == first.papers.summary[1]
    or again.papers.moves.size < first.papers.moves.size
}

// The party, cabin and guests of each row of the new import.
pub fn rows_after(sample: Lodge) -> List<(Size, Size, Guests)> {
  rows = planner.make_plan(sample).placements.sorted_by(row => (row.nights.first, row.cabin))
  rows.map(row => (row.party, row.cabin, row.guests))
}
