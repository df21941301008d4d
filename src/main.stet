// The command. It alone touches files, and the other modules work on plain values.
import cli
import io
import system
import ./lodge { Lodge }
import ./sheets { BadSheets, Sheet, Sheets }

// Puts reservations that were sold by category into named cabins.
data Options {
  reservations: cli.File,  // the bookings, as sold by category
  cabins: cli.File,        // each cabin's category and beds
  closures: cli.File?,     // the nights on which cabins are closed for repair
  promises: cli.File?,     // the cabins that were promised to bookings
}

Options is cli.Cli {
  reservations as "--reservations FILE",
  cabins as "--cabins FILE",
  closures as "--closures FILE",
  promises as "--promises FILE"
}

const bad_input: u8 = 2

fn read_sheet(file: cli.File) -> Sheet {
  text = io.read_text(file.path()) catch e { fail BadSheets { problems: [e.unquoted()] } }
  Sheet { name: "{file}", text }
}

fn read_lodge(options: Options) -> Lodge {
  sheets.load(Sheets {
    cabins: read_sheet(options.cabins),
    reservations: read_sheet(options.reservations),
    closures: options.closures.map(file => read_sheet(file)),
    promises: options.promises.map(file => read_sheet(file)),
  })
}

fn report_error(exit_code: u8, message: Str) -> u8 {
  io.report(exit_code, "cabins: {system.unquoted_line(message)}")
}

fn main() -> u8 {
  options = cli.read<Options>("cabins") catch e { return cli.report(e) }
  lodge = read_lodge(options) catch e {
    for problem in e.problems { _ = report_error(bad_input, problem) }
    return bad_input
  }

  Console.print("Read {lodge.bookings.size.with_noun("booking")}.")
  0
}
