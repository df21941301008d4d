// The command. It alone touches files, and the other modules work on plain values.
import cli
import io
import system
import ./sheets { BadSheets, Sheet, Sheets }

// Puts reservations that were sold by category into named cabins.
data Options {
  cabins: cli.File,  // the cabins and their beds, as CSV
}

Options is cli.Cli { cabins as "--cabins FILE" }

const bad_input: u8 = 2

fn read_sheet(file: cli.File) -> Sheet {
  text = io.read_text(file.path()) catch e { fail BadSheets { problems: [e.unquoted()] } }
  Sheet { name: "{file}", text }
}

fn report_error(exit_code: u8, message: Str) -> u8 {
  io.report(exit_code, "cabins: {system.unquoted_line(message)}")
}

fn main() -> u8 {
  options = cli.read<Options>("cabins") catch e { return cli.report(e) }
  lodge = sheets.load(Sheets { cabins: read_sheet(options.cabins) }) catch e {
    for problem in e.problems { _ = report_error(bad_input, problem) }
    return bad_input
  }

  Console.print("Read {lodge.cabins.size.with_noun("cabin")}.")
  0
}
