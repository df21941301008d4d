// The command. It alone touches files, and the other modules work on plain values.
import cli
import io
import system
import ./csv_table { BadSheets, Sheet }
import ./import_file
import ./lodge { Lodge }
import ./planner
import ./report
import ./sheets { Sheets }

// Puts reservations that were sold by category into named cabins.
data Options {
  reservations: cli.File,  // the bookings, as sold by category
  cabins: cli.File,        // each cabin's category and beds
  closures: cli.File?,     // the nights on which cabins are closed for repair
  promises: cli.File?,     // the cabins that were promised to bookings
  previous: cli.File?,     // an import from an earlier run, to change as little as possible
  out: cli.File,           // where to write the import
}

Options is cli.Cli {
  reservations as "--reservations FILE",
  cabins as "--cabins FILE",
  closures as "--closures FILE",
  promises as "--promises FILE",
  previous as "--previous FILE"
}

const calls_needed: u8 = 1
const bad_input: u8 = 2
const output_lost: u8 = 3

// The only thing that is ever saved is the import, which can only be made from a safe plan.
claim before io.save(_, contents, _) {
  last import_file.render returned text and contents == text.bytes
}

// The call list is made from the same plan as the import, and is printed whole.
claim before report.render(lodge, plan) { last import_file.render(lodge, plan) returned _ }
claim before io.write_stdout(printed) { last report.render returned text and printed == text.bytes }

claim never uses files except [files.read, io.save]

fn read_sheet(file: cli.File) -> Sheet {
  text = io.read_text(file.path()) catch e { fail BadSheets { problems: [e.unquoted()] } }
  Sheet { name: "{file}", text }
}

fn read_lodge(options: Options) -> Lodge {
  sheets.load(Sheets {
    cabins: read_sheet(options.cabins),
    reservations: read_sheet(options.reservations),
    closures: options.closures.map(file => read_sheet(file)),
    promises: options.promises.map(file => read_sheet(file)),
    previous: options.previous.map(file => read_sheet(file)),
  })
}

fn is_an_input(options: Options, path: Path) -> Bool {
  inputs: [cli.File?; 5] = [
    options.reservations,
    options.cabins,
    options.closures,
    options.promises,
    options.previous,
  ]
  inputs.any(input => input is some(file) and io.is_same_file(file.path(), path))
}

fn report_error(exit_code: u8, message: Str) -> u8 {
  io.report(exit_code, "cabins: {system.unquoted_line(message)}")
}

fn main() -> u8 {
  options = cli.read<Options>("cabins", reject_repeats: true) catch e { return cli.report(e) }
  lodge = read_lodge(options) catch e {
    for problem in e.problems { _ = report_error(bad_input, problem) }
    return bad_input
  }

  out = options.out.path()
  overwrites = is_an_input(options, out) catch e { return report_error(output_lost, e.unquoted()) }
  if overwrites {
    return report_error(bad_input, "--out is one of the input files")
  }

  plan = planner.make_plan(lodge)
  io.save(out, import_file.render(lodge, plan)) catch e {
    return report_error(output_lost, "couldn't write the import: {e.unquoted()}")
  }

  io.write_stdout(report.render(lodge, plan)) catch e {
    return report_error(
      output_lost,
      "the import was written, but the call list was lost: {e.unquoted()}",
    )
  }

  if report.needs_calls(plan) { calls_needed } else { 0 }
}
